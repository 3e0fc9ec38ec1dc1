p { margin: 0 }
.appealed { font-weight: 600; overflow-wrap: anywhere }
textarea { min-height: 6rem; max-height: 40vh }
