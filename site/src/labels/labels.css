.pages { display: grid; justify-content: center; gap: 1.5rem }

.page {
  display: grid;
  grid-template-columns: repeat(2, 99.1mm);
  grid-auto-rows: 38.1mm;
  column-gap: 2.5mm;
  margin: 0;
  padding: 15.1mm 4.65mm;
  background: white;
  color: black;
  list-style: none;
}

li { display: flex; gap: 3mm; margin: 0; padding: 4mm 5mm; overflow: hidden }
p { margin: 0; line-height: 1.15 }
.address { display: flex; flex: 1; flex-direction: column; min-width: 0 }

/* Only a name is cut short, and never the month or the number after it. */
.masthead, .place { display: flex; white-space: pre }
.name, .detail { overflow: hidden; text-overflow: ellipsis; white-space: nowrap }
.masthead, .detail { flex: none }
.place { justify-content: center }

.masthead { margin-bottom: 1.5mm; font-family: var(--font-heading); font-size: 9pt; font-style: italic }
.title { max-height: 2lh; overflow: hidden; font-family: var(--font-heading); font-size: 15pt; font-weight: 700 }
.detail { font-size: 10.5pt }
.unsold { display: flex; margin-top: auto; font-size: 8pt; white-space: pre }
.unsold::after { content: ""; flex: 1; margin-left: 2mm; border-bottom: 1px dotted black }

.count {
  display: grid;
  grid-template-columns: 100%;
  grid-template-rows: 1lh 1fr auto;
  align-items: center;
  width: 25mm;
  padding-left: 3mm;
  border-left: 1.5pt solid black;
  font-size: 8pt;
  text-align: center;
}

.copies { font-family: var(--font-heading); font-size: 30pt; font-weight: 700 }

@media screen {
  .page { box-shadow: 0 1px 8px rgb(0 0 0 / 0.16) }
  li { border-radius: 2mm; outline: 1px dashed #cfc8ba; outline-offset: -1px }
}

@media screen and (width < 54rem) {
  .pages { justify-content: stretch }
  .page { grid-template-columns: minmax(0, 1fr); gap: 2mm; padding: 2mm }
}

@page labels { size: A4; margin: 0 }

@media print {
  .pages { display: block; page: labels }
  .page { padding-bottom: 0; break-inside: avoid }
  .page + .page { break-before: page }
}
