.list { max-width: 48rem }
li { flex-wrap: wrap }
li > div { flex: 1 1 12rem; overflow-wrap: anywhere }
.points button { height: auto; white-space: normal; overflow-wrap: anywhere }
