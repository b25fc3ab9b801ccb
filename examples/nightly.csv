group,amount
rent,-1200.00
fees,-0.05
rent,1200.00
cards,-30.00
cards,10.00
fees,0.05
cards,20.00
cards,10.00
wires,-250.00
wires,-75.50
wires,250.00
wires,57.50
fx,1.005
