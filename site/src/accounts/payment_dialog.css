/* It keeps its room, so that no button moves between the two clicks of a double click. */
.outcome { height: 4rem; overflow-y: auto }
.outcome p { margin: 0 }
.aside { margin-inline-end: auto }
