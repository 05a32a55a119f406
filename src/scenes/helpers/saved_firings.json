{"run":1799312929444,"next_id":4,"firings":{"north":{"id":1,"program":{"reserve_watts":40000,"steps":[{"type":"ramp","to":25,"per_hour":14400,"band":20},{"type":"soak","at":25,"band":20,"hold":"10m0s"}],"resume_within":"1000000h0m0s"},"status":"running"},"south":{"id":2,"program":{"reserve_watts":40000,"steps":[{"type":"ramp","to":25,"per_hour":14400,"band":20},{"type":"soak","at":25,"band":20,"hold":"10m0s"}],"resume_within":"1000000h0m0s"},"status":"waiting"},"east":{"id":3,"program":{"reserve_watts":40000,"steps":[{"type":"ramp","to":25,"per_hour":14400,"band":20},{"type":"soak","at":25,"band":20,"hold":"10m0s"}],"resume_within":"1000000h0m0s"},"status":{"failed":"canceled"}}},"places":{"north":{"date":"2027-01-07T09:09:03.465673Z","rank":0,"finished_steps":1,"start_temperature":25000,"time_in_step":8.007837,"time_stalled":0.007341,"is_start_saved":true}},"withdrawn":["east"],"off":["south","east"]}
