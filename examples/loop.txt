# Two merges, each harmless alone, would close a loop together.
relatives ann bo
network loss=30 repeat=20 delay=4

ann: add john "John Reed"
ann: add will "Will Reed"
ann: link john will
bo: add william "William Reed"
bo: add jack "Jack Reed"
bo: link william jack
settle

ann: offline
ann: merge will bo/william
bo: merge jack ann/john
ann: crash
ann: restart
ann: online
settle
bo: show

# Will and William turn out to be two people, so Bo's merge can take effect.
bo: separate ann/will william
settle
ann: show
