/* All nine columns have to fit across a sheet of A4. */
@media print {
  .card { zoom: 0.72; margin-top: 1rem }
}
