<style>
  @page { margin: 12mm; }
  body { max-width: 186mm; margin: 0 auto; font: 9.5pt/1.25 Georgia, "Times New Roman", serif; color: #000; background: #fff; }
  @media screen { body { padding: 8mm 4mm; } }
  header { border-bottom: 2pt solid #000; margin-bottom: 4mm; }
  h1 { font-size: 20pt; margin: 0; }
  header p { margin: 1mm 0; font-style: italic; }
  .note { text-align: center; font-style: italic; }
  svg { display: block; max-width: 100%; height: auto; margin: 0 auto 4mm; break-inside: avoid; }
  .clues { columns: 42mm; column-gap: 5mm; column-rule: 0.5pt solid #999; }
  h2 { font: bold 10pt Helvetica, Arial, sans-serif; text-transform: uppercase; margin: 0 0 1mm; break-after: avoid; }
  ul { list-style: none; margin: 0 0 3mm; padding: 0; }
  li { padding: 0 0 0.7mm 6mm; text-indent: -6mm; break-inside: avoid; }
  .number { display: inline-block; min-width: 5mm; text-indent: 0; font-family: Helvetica, Arial, sans-serif; }
  footer { margin-top: 3mm; font-size: 7.5pt; }
</style>
