quilt,class
Q3,101 Beginner piecing
Two Sisters,101 Beginner piecing
Harvest Star,102 Intermediate piecing
q4,201 BEGINNER  stitching
