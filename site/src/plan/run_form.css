/* It goes under all the fields, so that none of them moves as it's being clicked. */
.alert { grid-column: 1 / -1; order: 1 }
