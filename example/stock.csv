material,grams
Delft frit,150
Soda frit,2500
Borax frit,300
Calcium borate frit,1000
Lead bisilicate,800
Potash feldspar,5000
Soda feldspar,2000
Nepheline syenite,1500
Kaolin,5000
Ball clay,2000
Quartz,5000
Whiting,3000
Wollastonite,1000
Dolomite,1000
Talc,500
Zinc oxide,250
Tin oxide,200
Zircon,500
