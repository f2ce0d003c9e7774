<style>
@page { size: A4; margin: 12mm; }
* { print-color-adjust: exact; -webkit-print-color-adjust: exact; }
body {
  font: 11pt/1.35 "Noto Sans", "Noto Sans Bengali", "Nirmala UI", sans-serif;
  color: #111; max-width: 186mm; margin: 0 auto; padding: 0 3mm;
}
h1 { font-size: 26pt; margin: 3mm 0 0; }
h2 { font-size: 13pt; margin: 5mm 0 1mm; border-bottom: 2px solid #111; break-after: avoid; }
p { margin: 1.5mm 0; }
table { width: 100%; border-collapse: collapse; }
tr { break-inside: avoid; }
th, td { text-align: left; vertical-align: baseline; padding: 1mm 2mm; border-bottom: 1px solid #bbb; }
th { font-size: 9pt; }
.label { width: 7mm; }
.name { width: 34%; }
.reading { width: 38mm; font-weight: bold; }
.note, footer { font-size: 9pt; }
.unknown { background: #fde9b8; }
footer { margin: 4mm 0; }
</style>
