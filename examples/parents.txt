relatives ann bo
ann: add ada "Ada Reed"
ann: add tom "Tom Reed"
settle

# While they're apart, each takes a different one for the parent.
bo: offline
ann: link ada tom
bo: link ann/tom ann/ada
bo: online
settle
bo: show
