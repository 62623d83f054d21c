material,parts
Delft frit,78
Kaolin,8
Quartz,5
Tin oxide,9
