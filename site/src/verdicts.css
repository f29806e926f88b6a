header hgroup { margin: 0 }
.sets small { white-space: normal }
.sets b { flex: none }
