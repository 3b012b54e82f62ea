    9  accepted #1 (C1 H1 A1)
   11  accepted #2 (C2 H1 A2)
   27  crashed  household/0, losing 2 records
   27  crashed  appointment/2, losing 1 record
   27  lookup   household H1 via case: #1 (C1 H1 A1), #2 (C2 H1 A2)
   29  accepted #3 (C3 H2 A3)
   43  rejected #4 (C4 H3 A3): appointment reference A3 belongs to #3
   43  rebuilt  household/0 with 2 records
   46  rebuilt  appointment/2 with 1 record
   46  lookup   household H1: #1 (C1 H1 A1), #2 (C2 H1 A2)
   46  lookup   appointment A3: #3 (C3 H2 A3)
   46  lookup   case C3: #3 (C3 H2 A3)
   46  lookup   case C4: nothing
3 accepted and 1 rejected.
Every partition holds exactly the accepted records that belong there.
