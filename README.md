# One Bulletin for Every Clinic

A broker that takes one template and a table of figures, and gives each subscribing clinic its own wording. So far, clinics and districts can sign in and subscribe.
