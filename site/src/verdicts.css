header hgroup { margin: 0 }
