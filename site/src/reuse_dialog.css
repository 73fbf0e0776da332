.offers > li { align-items: start }
.offers > li > button { margin-top: .55rem }
.offers details { flex: 1; min-width: 0; margin: 0; padding: 0; border: 0 }
.offers summary { padding-block: 0; overflow-wrap: anywhere }
.offers summary span { display: grid; flex: 1 }
.offers summary b { font-weight: 500 }
.offers summary small { font-weight: 400 }
.offers details[open] summary { margin-bottom: .5rem }
