courier,kind,platform,first_day,last_day,cost,note
M001,motorcycle,,2026-12-01,2026-12-31,750000,installment
M001,motorcycle,,2026-12-01,2026-12-31,150000,servicing
M001,work,,2026-12-01,2026-12-31,100000,phone data
M002,motorcycle,,2026-12-01,2026-12-31,750000,installment
M002,motorcycle,,2026-12-01,2026-12-31,150000,servicing
M002,work,,2026-12-01,2026-12-31,100000,phone data
M003,motorcycle,,2026-12-01,2026-12-31,750000,installment
M003,motorcycle,,2026-12-01,2026-12-31,150000,servicing
M003,work,,2026-12-01,2026-12-31,100000,phone data
M004,motorcycle,,2026-12-01,2026-12-31,750000,installment
M004,motorcycle,,2026-12-01,2026-12-31,150000,servicing
M004,work,,2026-12-01,2026-12-31,100000,phone data
M005,motorcycle,,2026-12-01,2026-12-31,750000,installment
M005,motorcycle,,2026-12-01,2026-12-31,150000,servicing
M005,work,,2026-12-01,2026-12-31,100000,phone data
M006,motorcycle,,2026-12-01,2026-12-31,750000,installment
M006,motorcycle,,2026-12-01,2026-12-31,150000,servicing
M006,work,,2026-12-01,2026-12-31,100000,phone data
M007,motorcycle,,2026-12-01,2026-12-31,750000,installment
M007,motorcycle,,2026-12-01,2026-12-31,150000,servicing
M007,work,,2026-12-01,2026-12-31,100000,phone data
M008,motorcycle,,2026-12-01,2026-12-31,750000,installment
M008,motorcycle,,2026-12-01,2026-12-31,150000,servicing
M008,work,,2026-12-01,2026-12-31,100000,phone data
