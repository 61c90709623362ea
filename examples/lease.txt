LEASE OF UNIT 4

(1) Harbour Estates Limited (the "Landlord")
(2) Finch Bakery Limited (the "Tenant")

AGREED TERMS

1. Rent
1.1 The Tenant shall pay the Rent within thirty
(30) days of each invoice, as set out in clause
1.2. Late payment bears interest.
1.2 The Tenant shall also pay for:
(a) water;
(b) gas;
(c) electricity;
(d) heating;
(e) cleaning;
(f) security;
(g) insurance;
(h) repairs to
(i) the roof, and
(ii) the drains; and
(i) rates.

3. Term
3.1 The Term is five years.
