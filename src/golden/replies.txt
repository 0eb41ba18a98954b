/rates {"solution":"0664a0bb0d7fe8bfa206038bb0c48c58","stations":[{"station":"LONG","rate":{"mm_per_year":{"east":20.074,"north":-15.144,"height":-1.621},"sigma_mm_per_year":{"east":0.166,"north":0.205,"height":0.436}}},{"station":"NEW","rate":null},{"station":"NONE","rate":null}]}
/stations/LONG {"solution":"0664a0bb0d7fe8bfa206038bb0c48c58","station":"LONG","centers":["center"],"rate":{"mm_per_year":{"east":20.074,"north":-15.144,"height":-1.621},"sigma_mm_per_year":{"east":0.166,"north":0.205,"height":0.436}},"no_rate_reason":null,"seasons":{"yearly_mm":{"east":1.902,"north":1.052,"height":4.699},"half_yearly_mm":{"east":0.497,"north":0.811,"height":0.83}},"steps":[{"date":"2020-07-30","last_day_before":"2020-07-29","first_day_after":"2020-07-31","cause":"equipment","is_ground_movement":false,"events":["0664a0bb0d4d2000a878731bd8fed430"],"size_mm":{"east":2.698,"north":-4.039,"height":38.924},"sigma_mm":{"east":0.386,"north":0.471,"height":1.012}},{"date":"2023-01-25","last_day_before":"2023-01-18","first_day_after":"2023-02-14","cause":"earthquake","is_ground_movement":true,"events":["0664a0bb0d5108b2477923fca11edbb7"],"size_mm":{"east":-90.17,"north":30.132,"height":-12.591},"sigma_mm":{"east":0.387,"north":0.475,"height":1.015}},{"date":"2024-08-17","last_day_before":"2024-08-10","first_day_after":"2024-09-06","cause":"equipment_and_earthquake","is_ground_movement":false,"events":["0664a0bb0d54f046d446aeb57c38670c","0664a0bb0d58d8ff27b33241274e4136"],"size_mm":{"east":19.621,"north":-19.705,"height":-20.378},"sigma_mm":{"east":0.363,"north":0.449,"height":0.952}},{"date":"2025-07-03","last_day_before":"2025-06-06","first_day_after":"2025-07-03","cause":"unexplained","is_ground_movement":false,"events":[],"size_mm":{"east":-35.081,"north":45.469,"height":20.107},"sigma_mm":{"east":0.379,"north":0.461,"height":0.994}}],"raw_scatter_mm":{"east":1.037,"north":1.189,"height":2.721},"scatter_mm":{"east":1.037,"north":1.189,"height":2.721},"days":{"used_count":290,"used":[{"from":"2020-01-01","through":"2020-01-04"},{"from":"2020-01-31","through":"2020-02-03"},{"from":"2020-03-01","through":"2020-03-04"},{"from":"2020-03-31","through":"2020-04-03"},{"from":"2020-04-30","through":"2020-05-03"},{"from":"2020-05-30","through":"2020-06-02"},{"from":"2020-06-29","through":"2020-07-02"},{"from":"2020-07-29","through":"2020-07-29"},{"from":"2020-07-31","through":"2020-08-01"},{"from":"2020-08-28","through":"2020-08-31"},{"from":"2020-09-27","through":"2020-09-30"},{"from":"2020-10-27","through":"2020-10-30"},{"from":"2020-11-26","through":"2020-11-29"},{"from":"2020-12-26","through":"2020-12-29"},{"from":"2021-01-25","through":"2021-01-28"},{"from":"2021-02-24","through":"2021-02-27"},{"from":"2021-03-26","through":"2021-03-29"},{"from":"2021-04-25","through":"2021-04-28"},{"from":"2021-05-25","through":"2021-05-28"},{"from":"2021-06-24","through":"2021-06-27"},{"from":"2021-07-24","through":"2021-07-27"},{"from":"2021-08-23","through":"2021-08-23"},{"from":"2021-08-25","through":"2021-08-26"},{"from":"2021-09-22","through":"2021-09-25"},{"from":"2021-10-22","through":"2021-10-25"},{"from":"2021-11-21","through":"2021-11-24"},{"from":"2021-12-21","through":"2021-12-24"},{"from":"2022-01-20","through":"2022-01-23"},{"from":"2022-02-19","through":"2022-02-22"},{"from":"2022-03-21","through":"2022-03-24"},{"from":"2022-04-20","through":"2022-04-23"},{"from":"2022-05-20","through":"2022-05-23"},{"from":"2022-06-19","through":"2022-06-22"},{"from":"2022-07-19","through":"2022-07-22"},{"from":"2022-08-18","through":"2022-08-21"},{"from":"2022-09-17","through":"2022-09-20"},{"from":"2022-10-17","through":"2022-10-20"},{"from":"2022-11-16","through":"2022-11-19"},{"from":"2022-12-16","through":"2022-12-19"},{"from":"2023-01-15","through":"2023-01-18"},{"from":"2023-02-14","through":"2023-02-17"},{"from":"2023-03-16","through":"2023-03-19"},{"from":"2023-04-15","through":"2023-04-18"},{"from":"2023-05-15","through":"2023-05-18"},{"from":"2023-06-14","through":"2023-06-17"},{"from":"2023-07-14","through":"2023-07-17"},{"from":"2023-08-13","through":"2023-08-16"},{"from":"2023-09-12","through":"2023-09-15"},{"from":"2023-10-12","through":"2023-10-15"},{"from":"2023-11-11","through":"2023-11-14"},{"from":"2023-12-11","through":"2023-12-14"},{"from":"2024-01-10","through":"2024-01-13"},{"from":"2024-02-09","through":"2024-02-12"},{"from":"2024-03-10","through":"2024-03-13"},{"from":"2024-04-09","through":"2024-04-12"},{"from":"2024-05-09","through":"2024-05-12"},{"from":"2024-06-08","through":"2024-06-11"},{"from":"2024-07-08","through":"2024-07-11"},{"from":"2024-08-07","through":"2024-08-10"},{"from":"2024-09-06","through":"2024-09-09"},{"from":"2024-10-06","through":"2024-10-09"},{"from":"2024-11-05","through":"2024-11-08"},{"from":"2024-12-05","through":"2024-12-08"},{"from":"2025-01-04","through":"2025-01-07"},{"from":"2025-02-03","through":"2025-02-06"},{"from":"2025-03-05","through":"2025-03-08"},{"from":"2025-04-04","through":"2025-04-07"},{"from":"2025-05-04","through":"2025-05-07"},{"from":"2025-06-03","through":"2025-06-06"},{"from":"2025-07-03","through":"2025-07-06"},{"from":"2025-08-02","through":"2025-08-05"},{"from":"2025-09-01","through":"2025-09-04"},{"from":"2025-10-01","through":"2025-10-04"},{"from":"2025-10-31","through":"2025-11-03"},{"from":"2025-11-30","through":"2025-12-03"}],"event_days":[{"from":"2020-07-30","through":"2020-07-30"}],"outliers":[{"from":"2021-08-24","through":"2021-08-24"}]}}
/stations/NEW {"solution":"0664a0bb0d7fe8bfa206038bb0c48c58","station":"NEW","centers":["center"],"rate":null,"no_rate_reason":"record_too_short","seasons":null,"steps":[{"date":"2020-01-21","last_day_before":"2020-01-20","first_day_after":"2020-01-22","cause":"earthquake","is_ground_movement":true,"events":["0664a0bb0d6c6095a0e1d96d1668d071"],"size_mm":{"east":24.649,"north":-39.918,"height":13.769},"sigma_mm":{"east":0.819,"north":1.763,"height":2.875}},{"date":"2020-02-10","last_day_before":"2020-02-09","first_day_after":"2020-02-11","cause":"equipment","is_ground_movement":false,"events":["0664a0bb0d7048b1e9d468680e5af504"],"size_mm":{"east":-2.386,"north":4.638,"height":-27.77},"sigma_mm":{"east":0.825,"north":1.776,"height":2.896}}],"raw_scatter_mm":{"east":0.78,"north":1.681,"height":2.74},"scatter_mm":{"east":0.78,"north":1.681,"height":2.74},"days":{"used_count":58,"used":[{"from":"2020-01-01","through":"2020-01-20"},{"from":"2020-01-22","through":"2020-02-09"},{"from":"2020-02-11","through":"2020-02-29"}],"event_days":[{"from":"2020-01-21","through":"2020-01-21"},{"from":"2020-02-10","through":"2020-02-10"}],"outliers":[]}}
/stations/NONE {"solution":"0664a0bb0d7fe8bfa206038bb0c48c58","station":"NONE","centers":["center"],"rate":null,"no_rate_reason":"record_too_short","seasons":null,"steps":[],"raw_scatter_mm":{"east":3,"north":3,"height":8},"scatter_mm":{"east":3,"north":3,"height":8},"days":{"used_count":0,"used":[],"event_days":[{"from":"2020-01-01","through":"2020-01-01"}],"outliers":[]}}
/stations/LONG/position?date=1995-06-01 {"solution":"0664a0bb0d7fe8bfa206038bb0c48c58","station":"LONG","date":"1995-06-01","ground":{"position_m":{"east":2599999.50781,"north":1200000.37101,"height":900.03582},"sigma_mm":{"east":4.22,"north":5.214,"height":11.069}},"measured":{"position_m":{"east":2599999.50781,"north":1200000.37101,"height":900.03582},"sigma_mm":{"east":4.22,"north":5.214,"height":11.069}},"warnings":["outside_record","unmeasured_equipment_change"]}
/stations/LONG/position?date=2020-01-01 {"solution":"0664a0bb0d7fe8bfa206038bb0c48c58","station":"LONG","date":"2020-01-01","ground":{"position_m":{"east":2600000.00071,"north":1200000.00065,"height":900.00508},"sigma_mm":{"east":0.372,"north":0.464,"height":0.975}},"measured":{"position_m":{"east":2600000.00071,"north":1200000.00065,"height":900.00508},"sigma_mm":{"east":0.372,"north":0.464,"height":0.975}},"warnings":[]}
/stations/LONG/position?date=2020-07-30 {"solution":"0664a0bb0d7fe8bfa206038bb0c48c58","station":"LONG","date":"2020-07-30","ground":{"position_m":{"east":2600000.01122,"north":1199999.99223,"height":899.99606},"sigma_mm":{"east":0.369,"north":0.458,"height":0.967}},"measured":{"position_m":{"east":2600000.01392,"north":1199999.98819,"height":900.03499},"sigma_mm":{"east":2.721,"north":4.064,"height":38.935}},"warnings":["during_step"]}
/stations/LONG/position?date=2022-03-15 {"solution":"0664a0bb0d7fe8bfa206038bb0c48c58","station":"LONG","date":"2022-03-15","ground":{"position_m":{"east":2600000.04584,"north":1199999.96676,"height":899.99527},"sigma_mm":{"east":0.452,"north":0.555,"height":1.185}},"measured":{"position_m":{"east":2600000.04854,"north":1199999.96272,"height":900.0342},"sigma_mm":{"east":0.297,"north":0.374,"height":0.779}},"warnings":[]}
/stations/LONG/position?date=2023-01-25 {"solution":"0664a0bb0d7fe8bfa206038bb0c48c58","station":"LONG","date":"2023-01-25","ground":{"position_m":{"east":2599999.97275,"north":1199999.98455,"height":899.98596},"sigma_mm":{"east":90.171,"north":30.137,"height":12.643}},"measured":{"position_m":{"east":2599999.97545,"north":1199999.98051,"height":900.02489},"sigma_mm":{"east":90.17,"north":30.134,"height":12.618}},"warnings":["during_step"]}
/stations/LONG/position?date=2023-01-26 {"solution":"0664a0bb0d7fe8bfa206038bb0c48c58","station":"LONG","date":"2023-01-26","ground":{"position_m":{"east":2599999.97283,"north":1199999.98451,"height":899.98587},"sigma_mm":{"east":0.438,"north":0.543,"height":1.148}},"measured":{"position_m":{"east":2599999.97552,"north":1199999.98047,"height":900.0248},"sigma_mm":{"east":0.315,"north":0.394,"height":0.827}},"warnings":[]}
/stations/LONG/position?date=2024-08-20 {"solution":"0664a0bb0d7fe8bfa206038bb0c48c58","station":"LONG","date":"2024-08-20","ground":{"position_m":{"east":2600000.00164,"north":1199999.96149,"height":899.97777},"sigma_mm":{"east":19.63,"north":19.719,"height":20.438}},"measured":{"position_m":{"east":2600000.02396,"north":1199999.93775,"height":899.99632},"sigma_mm":{"east":19.624,"north":19.71,"height":20.399}},"warnings":["during_step","after_doubtful_step"]}
/stations/LONG/position?date=2025-06-20 {"solution":"0664a0bb0d7fe8bfa206038bb0c48c58","station":"LONG","date":"2025-06-20","ground":{"position_m":{"east":2600000.02059,"north":1199999.94661,"height":899.97468},"sigma_mm":{"east":40.201,"north":49.561,"height":28.678}},"measured":{"position_m":{"east":2600000.0429,"north":1199999.92286,"height":899.99323},"sigma_mm":{"east":35.083,"north":45.471,"height":20.13}},"warnings":["during_step","after_doubtful_step"]}
/stations/LONG/position?date=2025-07-03 {"solution":"0664a0bb0d7fe8bfa206038bb0c48c58","station":"LONG","date":"2025-07-03","ground":{"position_m":{"east":2600000.02095,"north":1199999.94661,"height":899.97482},"sigma_mm":{"east":40.201,"north":49.562,"height":28.68}},"measured":{"position_m":{"east":2600000.00818,"north":1199999.96834,"height":900.01347},"sigma_mm":{"east":0.385,"north":0.479,"height":1.01}},"warnings":["after_doubtful_step"]}
/stations/LONG/position?date=2026-01-15 {"solution":"0664a0bb0d7fe8bfa206038bb0c48c58","station":"LONG","date":"2026-01-15","ground":{"position_m":{"east":2600000.03222,"north":1199999.93947,"height":899.9819},"sigma_mm":{"east":40.203,"north":49.564,"height":28.695}},"measured":{"position_m":{"east":2600000.01946,"north":1199999.96119,"height":900.02055},"sigma_mm":{"east":0.4,"north":0.497,"height":1.05}},"warnings":["outside_record","after_doubtful_step"]}
/stations/LONG/position?date=2040-12-31 {"solution":"0664a0bb0d7fe8bfa206038bb0c48c58","station":"LONG","date":"2040-12-31","ground":{"position_m":{"east":2600000.33207,"north":1199999.71277,"height":899.95847},"sigma_mm":{"east":40.317,"north":49.704,"height":29.778}},"measured":{"position_m":{"east":2600000.31931,"north":1199999.7345,"height":899.99712},"sigma_mm":{"east":2.587,"north":3.197,"height":6.786}},"warnings":["outside_record","after_doubtful_step","unmeasured_earthquake"]}
/stations/NEW/position?date=2019-01-01 {"solution":"0664a0bb0d7fe8bfa206038bb0c48c58","station":"NEW","date":"2019-01-01","ground":{"position_m":{"east":2600000.00141,"north":1199999.99935,"height":900.00633},"sigma_mm":{"east":49.976,"north":50.014,"height":50.095}},"measured":{"position_m":{"east":2600000.00141,"north":1199999.99935,"height":900.00633},"sigma_mm":{"east":49.976,"north":50.014,"height":50.095}},"warnings":["no_rate","outside_record"]}
/stations/NEW/position?date=2020-01-21 {"solution":"0664a0bb0d7fe8bfa206038bb0c48c58","station":"NEW","date":"2020-01-21","ground":{"position_m":{"east":2600000.02713,"north":1199999.96014,"height":900.01832},"sigma_mm":{"east":24.667,"north":39.97,"height":14.163}},"measured":{"position_m":{"east":2600000.02713,"north":1199999.96014,"height":900.01832},"sigma_mm":{"east":24.667,"north":39.97,"height":14.163}},"warnings":["no_rate","during_step"]}
/stations/NEW/position?date=2020-02-20 {"solution":"0664a0bb0d7fe8bfa206038bb0c48c58","station":"NEW","date":"2020-02-20","ground":{"position_m":{"east":2600000.02903,"north":1199999.95899,"height":900.01441},"sigma_mm":{"east":1.109,"north":2.388,"height":3.893}},"measured":{"position_m":{"east":2600000.02664,"north":1199999.96363,"height":899.98664},"sigma_mm":{"east":0.893,"north":1.923,"height":3.135}},"warnings":["no_rate"]}
/stations/NEW/position?date=2026-06-01 {"solution":"0664a0bb0d7fe8bfa206038bb0c48c58","station":"NEW","date":"2026-06-01","ground":{"position_m":{"east":2600000.02944,"north":1199999.95841,"height":900.01254},"sigma_mm":{"east":312.666,"north":312.677,"height":312.701}},"measured":{"position_m":{"east":2600000.02705,"north":1199999.96305,"height":899.98477},"sigma_mm":{"east":312.664,"north":312.67,"height":312.683}},"warnings":["no_rate","outside_record"]}
