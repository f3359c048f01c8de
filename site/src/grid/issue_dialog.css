.aside { margin-inline-end: auto }
