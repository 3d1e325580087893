.season { --gap: .75rem }
header { justify-content: space-between; align-items: start; flex-wrap: nowrap }
h2 { font-size: 1.3rem; overflow-wrap: anywhere }
p { margin: 0 }
