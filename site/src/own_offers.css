.offers > li { flex-wrap: wrap; min-height: 3.75rem }
.terms { flex: 1 1 8rem }
