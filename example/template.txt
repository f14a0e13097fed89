[clinic en]
{name}: on {due} you will get \
{each item}{if boxes > 0}{boxes} {plural boxes}{one}box{other}boxes{end} of {item}{end}\
{between}, {last} and {else}nothing{end}.

[clinic fr]
{name} : le {due}, vous recevrez \
{each item_fr}{if boxes > 0}{boxes} {plural boxes}{one}carton{other}cartons{end} ({item_fr}){end}\
{between}, {last} et {end}.

[district en]
Boxes for {distinct clinic} {plural distinct clinic}{one}clinic{other}clinics{end} in {district}:
{each item}{item}: {boxes}
{end}
