expect quoted("Größe\t\"C:\\\"\n") == `"Größe\u{9}\"C:\\\"\n"`
expect quoted_if_odd("jobs/build 2") == "jobs/build 2"
expect quoted_if_odd("") == `""`
