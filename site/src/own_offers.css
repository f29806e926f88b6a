.offers > li { flex-wrap: wrap; align-items: center; gap: .5rem .75rem; min-height: 3.75rem }
.details { flex: 1 1 8rem }
.terms { margin: 0 }
.offers { margin: 0 }
.result { padding: 1.25rem }
.result h2 { margin: 0; font-size: 1.3rem }
