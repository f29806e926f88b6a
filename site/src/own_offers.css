.offers > li { flex-wrap: wrap; min-height: 3.75rem }
.details { flex: 1 1 8rem }
.terms { margin: 0 }
