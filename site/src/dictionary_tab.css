.entry-meanings { display: grid; gap: 0.2rem }
.entry-meanings small { display: inline }
