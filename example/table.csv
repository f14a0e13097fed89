clinic,district,name,item,item_fr,boxes:number,due:date
amani,north,Amani Clinic,ORS,SRO,1200,2027-01-14
amani,north,Amani Clinic,zinc,zinc,1,2027-01-14
bellevue,north,Centre Bellevue,ORS,SRO,2500,2027-01-20
bellevue,north,Centre Bellevue,amoxicillin,amoxicilline,40,2027-01-20
bellevue,north,Centre Bellevue,zinc,zinc,0,2027-01-20
kisima,north,Kisima Dispensary,ORS,SRO,300,
