 {"id":"0664a6126bdf00e740bba8fb79eb3df2","title":"Test","status":"published","requested_at":"2027-01-09T17:04:56.672Z","published_at":"2027-01-09T17:04:56.725Z"}
/review {"solution":"0664a6126bdf00e740bba8fb79eb3df2","unexplained_jumps":[],"unlike_neighbors":[],"not_compared":["FAST","SLID"]}
/rates {"solution":"0664a6126bdf00e740bba8fb79eb3df2","stations":[{"station":"FAST","rate":{"mm_per_year":{"east":19.973,"north":-0.012,"height":-0.009},"sigma_mm_per_year":{"east":0.096,"north":0.101,"height":0.091}}},{"station":"SLID","rate":null}]}
/stations/SLID {"solution":"0664a6126bdf00e740bba8fb79eb3df2","station":"SLID","centers":["center"],"rate":null,"no_rate_reason":"record_too_short","seasons":null,"steps":[{"date":"2020-01-04","last_day_before":"2019-12-31","first_day_after":"2020-01-05","cause":"equipment","is_ground_movement":false,"events":["0664a6126bd73011692b50f83a6467ba"],"size_mm":{"east":340.449,"north":-0.15,"height":0.551},"sigma_mm":{"east":0.575,"north":0.494,"height":0.518}}],"raw_scatter_mm":{"east":0.993,"north":0.996,"height":1.046},"scatter_mm":{"east":0.993,"north":0.996,"height":1.046},"days":{"used_count":362,"used":[{"from":"2019-07-01","through":"2019-12-31"},{"from":"2020-01-05","through":"2020-06-30"}],"event_days":[{"from":"2020-01-04","through":"2020-01-04"}],"outliers":[{"from":"2020-01-01","through":"2020-01-03"}]}}
/stations/FAST {"solution":"0664a6126bdf00e740bba8fb79eb3df2","station":"FAST","centers":["center"],"rate":{"mm_per_year":{"east":19.973,"north":-0.012,"height":-0.009},"sigma_mm_per_year":{"east":0.096,"north":0.101,"height":0.091}},"no_rate_reason":null,"seasons":{"yearly_mm":{"east":0.092,"north":0.076,"height":0.029},"half_yearly_mm":{"east":0.017,"north":0.061,"height":0.036}},"steps":[],"raw_scatter_mm":{"east":0.992,"north":1.047,"height":0.944},"scatter_mm":{"east":0.992,"north":1.047,"height":0.944},"days":{"used_count":1401,"used":[{"from":"2021-01-01","through":"2024-11-01"}],"event_days":[],"outliers":[{"from":"2024-11-02","through":"2024-12-31"}]}}
/stations/SLID/position?date=2019-12-31 {"solution":"0664a6126bdf00e740bba8fb79eb3df2","station":"SLID","date":"2019-12-31","ground":{"position_m":{"east":2600000.00936,"north":1200000.00014,"height":899.9997},"sigma_mm":{"east":0.508,"north":0.388,"height":0.408}},"measured":{"position_m":{"east":2600000.00936,"north":1200000.00014,"height":899.9997},"sigma_mm":{"east":0.508,"north":0.388,"height":0.408}},"warnings":["no_rate"]}
/stations/SLID/position?date=2020-01-02 {"solution":"0664a6126bdf00e740bba8fb79eb3df2","station":"SLID","date":"2020-01-02","ground":{"position_m":{"east":2600000.00946,"north":1200000.00014,"height":899.99969},"sigma_mm":{"east":0.517,"north":0.397,"height":0.416}},"measured":{"position_m":{"east":2600000.00946,"north":1200000.00014,"height":899.99969},"sigma_mm":{"east":0.517,"north":0.397,"height":0.416}},"warnings":["no_rate"]}
/stations/SLID/position?date=2020-01-04 {"solution":"0664a6126bdf00e740bba8fb79eb3df2","station":"SLID","date":"2020-01-04","ground":{"position_m":{"east":2600000.00956,"north":1200000.00014,"height":899.99968},"sigma_mm":{"east":0.526,"north":0.405,"height":0.425}},"measured":{"position_m":{"east":2600000.35,"north":1199999.99999,"height":900.00024},"sigma_mm":{"east":340.449,"north":0.419,"height":0.687}},"warnings":["no_rate","during_step"]}
/stations/SLID/position?date=2020-06-30 {"solution":"0664a6126bdf00e740bba8fb79eb3df2","station":"SLID","date":"2020-06-30","ground":{"position_m":{"east":2600000.01991,"north":1199999.99981,"height":899.99926},"sigma_mm":{"east":0.796,"north":0.655,"height":0.687}},"measured":{"position_m":{"east":2600000.36035,"north":1199999.99966,"height":899.99981},"sigma_mm":{"east":0.519,"north":0.394,"height":0.413}},"warnings":["no_rate"]}
/stations/FAST/position?date=2024-11-01 {"solution":"0664a6126bdf00e740bba8fb79eb3df2","station":"FAST","date":"2024-11-01","ground":{"position_m":{"east":2600000.07659,"north":1199999.99989,"height":899.99998},"sigma_mm":{"east":0.282,"north":0.297,"height":0.268}},"measured":{"position_m":{"east":2600000.07659,"north":1199999.99989,"height":899.99998},"sigma_mm":{"east":0.282,"north":0.297,"height":0.268}},"warnings":[]}
/stations/FAST/position?date=2024-11-02 {"solution":"0664a6126bdf00e740bba8fb79eb3df2","station":"FAST","date":"2024-11-02","ground":{"position_m":{"east":2600000.07664,"north":1199999.99989,"height":899.99998},"sigma_mm":{"east":0.282,"north":0.298,"height":0.269}},"measured":{"position_m":{"east":2600000.07664,"north":1199999.99989,"height":899.99998},"sigma_mm":{"east":0.282,"north":0.298,"height":0.269}},"warnings":["outside_record"]}
/stations/FAST/position?date=2025-06-01 {"solution":"0664a6126bdf00e740bba8fb79eb3df2","station":"FAST","date":"2025-06-01","ground":{"position_m":{"east":2600000.08826,"north":1199999.99998,"height":899.99992},"sigma_mm":{"east":0.324,"north":0.342,"height":0.309}},"measured":{"position_m":{"east":2600000.08826,"north":1199999.99998,"height":899.99992},"sigma_mm":{"east":0.324,"north":0.342,"height":0.309}},"warnings":["outside_record"]}
