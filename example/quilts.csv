id,name,former_names,finished,pieced_by,stitched_by,paid_for_piecing,paid_for_stitching
Q1,Prairie Dawn,Harvest Star,2023,Ann Lee,Ann Lee,,
Q2,Log Cabin,,2020,Bea Cho,Bea Cho,,
Q3,Log Cabin,,2025,Cy Ortiz,Dot Meyer,,Dot Meyer
Q4,Two Sisters,,2026,Ann Lee; Bea Cho,Bea Cho,,
