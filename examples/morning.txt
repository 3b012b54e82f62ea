# Two people from one household apply.
apply C1 H1 A1
apply C2 H1 A2
settle

# Two more race for one appointment, while two of the three indexes lose a node.
apply C3 H2 A3
apply C4 H3 A3
wait 3
crash household/0
crash appointment/2
find household H1
settle

find household H1
find appointment A3
find case C3
find case C4
