# Two relatives add the same woman. A third merges the entries, and then thinks again.
relatives ann bo cy
network loss=30 repeat=20 delay=4

ann: add ada "Ada Reed"
ann: set ada born 1901
ann: add tom "Tom Reed"
ann: link ada tom
bo: add adelaide "Adelaide Reed"
bo: add may "May Hart"
bo: link may adelaide
bo: set adelaide born 1902
settle

cy: merge ann/ada bo/adelaide
cy: set ann/ada home York
cy: show

cy: separate ann/ada bo/adelaide
settle
ann: show
ann: log
