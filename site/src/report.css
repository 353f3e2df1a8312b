.report { flex: 4 auto }
header { align-items: start; column-gap: 8px }
h2 { flex: 1 }
h2 .hint { display: block; font-weight: normal }
