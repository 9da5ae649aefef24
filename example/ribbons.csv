year,fair,class,skill,entrants,place,quilt
2021,State Fair,Beginner piecing,piecing,9,1,Q2
2021,State Fair,Beginner stitching,stitching,2,1,Q2
2023,Polk County Fair,Beginner piecing,piecing,6,1,Q1
2023,State Fair,Beginner piecing,piecing,14,1,Q1
2024,State Fair,Intermediate piecing,piecing,11,1,Q1
2025,State Fair,Beginner piecing,piecing,12,2,Q3
2025,State Fair,Professional stitching,stitching,5,1,Q3
2026,Polk County Fair,Beginner stitching,stitching,2,1,Q4
