6-joint robot arm and Jacobian: b78d72ec1fed4ff2
Bézier patch, and derivatives: 0f18a54c41d9abfa
4x4 determinant and adjugate: 249b1d7c3d376970
8 hidden products: 7762312ce09852fb
random, degree 8 in 12: 82256db8e6c9198d
random, degree 20 in 40: 76083448255fda2f
series of 100: 9d7c389db8ffbb35
all but one of 70: a76f465fef25d984
