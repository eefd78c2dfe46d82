# TYPO -> CORRECTION FREQUENCY
teh -> the 940
adn -> and 610
taht -> that 420
hte -> the 380
nto -> not 300
dont -> don't 290
im -> I'm 270
waht -> what 240
form -> from 230
wiht -> with 220
jsut -> just 200
ot -> to 190
thier -> their 170
becuase -> because 160
recieve -> receive 140
alot -> a lot 120
wich -> which 110
woudl -> would 100
definately -> definitely 90
seperate -> separate 80
wierd -> weird 70
freind -> friend 65
beleive -> believe 60
untill -> until 55
occured -> occurred 50
tommorow -> tomorrow 45
lenght -> length 40
widht -> width 35
acheive -> achieve 30
neccessary -> necessary 25
febuary -> February 20
wich -> witch 4
