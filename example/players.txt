Resi Huber
Sepp Maier
Vroni Gruber
Xaver Brandl
Zenzi Moser
Jörg Weiß
Wastl Lechner
Liesl Bauer
Korbinian Grünwald
Traudl Hofer
Alois Pichler
Kathi Wimmer
Schorsch Aigner
Annamirl Stadler
Beppo Riedl
Gretl Obermüller
