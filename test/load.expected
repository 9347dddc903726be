6-joint robot arm and Jacobian: 1,147 multiplications and 268 additions become 106 multiplications and 51 additions
  its values add up to 8289.273926339847
Bézier patch, and derivatives: 1,251 multiplications and 277 additions become 101 multiplications and 146 additions
  its values add up to 79030.97705107856
4x4 determinant and adjugate: 264 multiplications and 103 additions become 88 multiplications and 53 additions
  its values add up to -4509.001610519891
degree 8 fit in 2, and derivatives: 478 multiplications and 114 additions become 106 multiplications and 108 additions
  its values add up to 1498165.9504364359
degree 8 fit in 3, and derivatives: 2,523 multiplications and 521 additions become 445 multiplications and 462 additions
  its values add up to 1578062.736331834
8 hidden products: 2,131 multiplications and 454 additions become 135 multiplications and 84 additions
  its values add up to -217893.20867137215
random, degree 8 in 12: 4,751 multiplications and 913 additions become 1,024 multiplications and 903 additions
  its values add up to 8917133.182269545
degree 10 fit in 6: 61,494 multiplications and 8,007 additions become 8,007 multiplications and 8,007 additions
random, degree 10 in 20: 51,411 multiplications and 7,883 additions become 12,905 multiplications and 7,883 additions
random, degree 10 in 20: 25,630 multiplications and 4,109 additions become 5,817 multiplications and 3,966 additions
series of 5000: 81,614 multiplications and 4,999 additions become 4,999 multiplications and 4,999 additions
