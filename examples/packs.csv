code,name,width,height,depth,min_stock
TEA,Green tea,70,140,60,24
COF,Coffee,100,180,80,10
COCO,Cocoa,90,150,90,
JAM,Plum jam,80,110,80,
HON,Honey,75,130,75,
OAT,Oats,140,250,90,12
MUS,Muesli,160,260,70,
