<svg xmlns="http://www.w3.org/2000/svg" width="210mm" height="297mm"
  viewBox="0 0 210 297" stroke-linejoin="round"
  font-family="'Times New Roman', 'Liberation Serif', serif" font-size="2.9">
<title>Plate 1: bowl</title>
<linearGradient id="clay">
  <stop offset="0" stop-color="#fcf7f0"/>
  <stop offset="0.55" stop-color="#f4e6d5"/>
  <stop offset="1" stop-color="#dfc1a0"/>
</linearGradient>
<rect width="210" height="297" fill="white"/>
<text class="shape" x="13" y="21" font-size="6.50">bowl</text>
<text x="197" y="21" font-size="4.2" text-anchor="end">Plate 1</text>
<rect x='13' y='24' width='184' height='0.2'/>
<g class="fragment" transform="translate(104.5 38)">
<polygon class="outside" fill="url(#clay)" points="33.33,0.00 29.53,12.67 29.33,13.33 0.00,13.33 0.00,0.00"/>
<polyline class="ring" fill="none" stroke="black" stroke-width="0.2"
  stroke-dasharray="1.50 0.75" points="33.33,0.00 0.00,0.00"/>
<polyline class="ring" fill="none" stroke="black" stroke-width="0.2"
  stroke-dasharray="1.50 0.75" points="-31.33,0.00 0.00,0.00"/>
<polyline class="outline" fill="none" stroke="black" stroke-width="0.35"
  stroke-dasharray="1.50 0.75" points="33.33,0.00 29.53,12.67 29.33,13.33"/>
<polyline class="axis" fill="none" stroke="black" stroke-width="0.2"
  stroke-dasharray="2.50 1.25" points="0.00,0.00 0.00,13.33"/>
<polygon class="section" points="-27.33,12.67 -31.33,0.00 -33.33,0.00 -29.33,13.33"/>
<text class="catalog" y="19" text-anchor="middle" font-family="monospace"
  font-weight="bold" font-size="3.28"
  xml:space="preserve">C1</text>
<text class="note" y="23" text-anchor="middle">Ø 20.0 cm · 25%</text>
</g>
<rect x='13' y='272' width='184' height='0.2'/>
<g transform="translate(13 277)"><rect class="bar" width="33.33" height="1.6" fill="none" stroke="black" stroke-width="0.15"/>
<rect x='0.00' width='6.67' height='1.6'/><rect x='13.33' width='6.67' height='1.6'/><rect x='26.67' width='6.67' height='1.6'/>
<text y="5" text-anchor="middle">0</text>
<text class="bar-length" x="33.33" y="5" text-anchor="middle">10 cm</text>
<text class="scale" x="39.33" y="2" font-size="3.6">1:3</text></g>
<g transform="translate(197 279)" text-anchor="end">
<text>Black: measured section. Dashed: reconstructed.</text>
<text y="4">Ø: rim diameter. %: share of the rim that survives.</text>
</g>
</svg>
<!-- plates 01284fca4e30a340d0a9bcd7440748bdceb91cf5c2b63b40299700b981f2d9c1 -->
