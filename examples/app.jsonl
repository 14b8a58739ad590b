{"time":"2027-01-07T09:00:00Z","user":"ann","event":"login"}
{"time":"2027-01-07T09:00:10Z","user":"bob","event":"app_open"}
{"time":"2027-01-07T09:02:00Z","user":"ann","event":"logout"}
{"time":"2027-01-07T09:01:57Z","user":"ann","event":"purchase"}
{"time":"2027-01-07T09:01:00Z","user":"bob","event":"search"}
{"time":"2027-01-07T10:00:00Z","user":"bob","event":"view"}
