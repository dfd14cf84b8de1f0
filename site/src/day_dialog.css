/* An existing day's four buttons don't fit on one line. */
footer:has(.remove) { display: grid; grid-template-columns: 1fr 1fr }
footer .remove { margin-right: 0 }
