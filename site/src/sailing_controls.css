/* These are on the banner, which is navy in both light and dark. */
.controls > button { color: #fff; background: #ffffff1f }
.controls > button:hover { background: #ffffff38 }
