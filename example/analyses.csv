material,kind,SiO2,Al2O3,B2O3,Na2O,K2O,CaO,MgO,ZnO,PbO,SnO2,ZrO2,TiO2,Fe2O3,LOI
Delft frit,frit,56.5,7.5,13.5,7.2,2.3,11.8,1.2,,,,,,,
Soda frit,frit,46.5,,23.1,10.3,,20.1,,,,,,,,
Borax frit,frit,52,7.8,21,12,1.2,6,,,,,,,,
Calcium borate frit,frit,18,5,50,,,27,,,,,,,,
Lead bisilicate,frit,33,2,,,,,,,65,,,,,
Potash feldspar,feldspar,66.3,18.4,,2.7,11.8,0.3,,,,,,,0.1,0.4
Soda feldspar,feldspar,68.5,19,,9.8,0.6,1.5,,,,,,,0.1,0.5
Nepheline syenite,feldspar,60.2,23.6,,10.5,4.7,0.4,,,,,,,0.1,0.5
Kaolin,clay,47.3,37.2,,0.1,1.6,0.1,0.3,,,,,,0.7,12.7
Ball clay,clay,55,29,,0.3,2.3,0.3,0.4,,,,,1.2,1.1,10.4
Quartz,,99.7,0.1,,,,,,,,,,,,0.2
Whiting,,,,,,,55.8,0.3,,,,,,,43.9
Wollastonite,,51,0.5,,,,46,0.6,,,,,,0.3,1.6
Dolomite,,,,,,,30.5,21.7,,,,,,,47.8
Talc,,62.5,0.5,,,,0.3,31.2,,,,,,0.5,5
Zinc oxide,,,,,,,,,100,,,,,,
Tin oxide,,,,,,,,,,,100,,,,
Zircon,,33,,,,,,,,,,67,,,
