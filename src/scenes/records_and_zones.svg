<svg xmlns="http://www.w3.org/2000/svg" width="1200" height="999" viewBox="0 0 1200 999" font-family="Helvetica, Arial, sans-serif">
<title>Crop area by district</title>
<defs><pattern id="hatch" width="6" height="6" patternUnits="userSpaceOnUse" patternTransform="rotate(45)"><path d="M3 0V6" stroke="#26231e" stroke-opacity="0.55" stroke-width="1.3"/></pattern></defs>
<rect x="0" y="0" width="1200" height="999" fill="#fffdf8"/>
<g transform="translate(56 0)">
<text x="0" y="48" text-anchor="start" font-size="24" font-weight="700" fill="#26231e">Crop area by district</text>
<text x="0" y="70" text-anchor="start" font-size="12" font-weight="400" fill="#6b655b">Hectares, estimated from 4 villages in 3 districts. A column is as wide as its farmland, and a tile&#39;s area is proportional to its estimate.</text>
<text x="0" y="87" text-anchor="start" font-size="12" font-weight="400" fill="#6b655b">Scaled to farmland records: 2 of 3 districts.</text>
</g>
<g transform="translate(56 103)">
<g transform="translate(0 0)">
<rect x="0" y="0" width="14" height="14" fill="#ecc561"/>
<text x="19" y="11.5" text-anchor="start" font-size="12" font-weight="400" fill="#26231e">Wheat</text>
</g>
<g transform="translate(71.52 0)">
<rect x="0" y="0" width="14" height="14" fill="#86bd83"/>
<text x="19" y="11.5" text-anchor="start" font-size="12" font-weight="400" fill="#26231e">Rice</text>
</g>
<g transform="translate(133.92 0)">
<rect x="0" y="0" width="14" height="14" fill="#e9e4da"/>
<rect x="0" y="0" width="14" height="14" fill="url(#hatch)"/>
<text x="19" y="11.5" text-anchor="start" font-size="12" font-weight="400" fill="#26231e">Unreliable (*)</text>
</g>
</g>
<g transform="translate(56 139)">
<polyline points="412.5,24 412.5,16" fill="none" stroke="#9a9386"/>
<polyline points="974.5,24 974.5,16" fill="none" stroke="#9a9386"/>
<text x="412.5" y="12" text-anchor="middle" font-size="13" font-weight="700" fill="#26231e">Punjab</text>
<polyline points="0,29 0,24 825,24 825,29" fill="none" stroke="#9a9386"/>
<text x="974.5" y="12" text-anchor="middle" font-size="13" font-weight="700" fill="#26231e">Sindh</text>
<polyline points="837,29 837,24 1112,24 1112,29" fill="none" stroke="#9a9386"/>
</g>
<g transform="translate(56 171)">
<text x="-8" y="484" text-anchor="end" font-size="12" font-weight="400" fill="#6b655b">0%</text>
<text x="-8" y="364" text-anchor="end" font-size="12" font-weight="400" fill="#6b655b">25%</text>
<text x="-8" y="244" text-anchor="end" font-size="12" font-weight="400" fill="#6b655b">50%</text>
<text x="-8" y="124" text-anchor="end" font-size="12" font-weight="400" fill="#6b655b">75%</text>
<text x="-8" y="4" text-anchor="end" font-size="12" font-weight="400" fill="#6b655b">100%</text>
<g class="tile"><title>Wheat in Okara: 675 ha ±12%</title>
<rect x="0" y="48" width="825" height="432" fill="#ecc561"/>
<g stroke="#ecc561" stroke-width="4" stroke-linejoin="round" paint-order="stroke"><text x="412.5" y="261" text-anchor="middle" font-size="12" font-weight="700" fill="#26231e">Wheat</text>
<text x="412.5" y="276" text-anchor="middle" font-size="12" font-weight="400" fill="#26231e">675</text>
</g></g>
<g class="tile"><title>Rice in Okara: 75 ha ±100% (unreliable: rests on a single village)</title>
<rect x="0" y="0" width="825" height="48" fill="#86bd83"/>
<rect x="0" y="0" width="825" height="48" fill="url(#hatch)"/>
<g stroke="#86bd83" stroke-width="4" stroke-linejoin="round" paint-order="stroke"><text x="412.5" y="21" text-anchor="middle" font-size="12" font-weight="700" fill="#26231e">Rice</text>
<text x="412.5" y="36" text-anchor="middle" font-size="12" font-weight="400" fill="#26231e">75*</text>
</g></g>
<g class="tile"><title>Wheat in Dadu &amp; Badin: 250 ha ±20%</title>
<rect x="837" y="0" width="275" height="480" fill="#ecc561"/>
<g stroke="#ecc561" stroke-width="4" stroke-linejoin="round" paint-order="stroke"><text x="974.5" y="237" text-anchor="middle" font-size="12" font-weight="700" fill="#26231e">Wheat</text>
<text x="974.5" y="252" text-anchor="middle" font-size="12" font-weight="400" fill="#26231e">250</text>
</g></g>
</g>
<g transform="translate(56 651)">
<polyline points="412.5,2 412.5,10" fill="none" stroke="#9a9386"/>
<polyline points="974.5,2 974.5,10" fill="none" stroke="#9a9386"/>
<text x="412.5" y="23" text-anchor="middle" font-size="12" font-weight="700" fill="#26231e">Okara</text>
<text x="412.5" y="38" text-anchor="middle" font-size="12" font-weight="400" fill="#6b655b">750 ha</text>
<text x="974.5" y="23" text-anchor="middle" font-size="12" font-weight="700" fill="#26231e">Dadu</text>
<text x="974.5" y="38" text-anchor="middle" font-size="12" font-weight="700" fill="#26231e">&amp; Badin</text>
<text x="974.5" y="53" text-anchor="middle" font-size="12" font-weight="400" fill="#6b655b">250 ha</text>
</g>
<g transform="translate(56 709)">
<g transform="translate(0 28)">
<g class="card">
<text x="0" y="12" text-anchor="start" font-size="13" font-weight="700" fill="#26231e">Okara</text>
<text x="0" y="29" text-anchor="start" font-size="12" font-weight="400" fill="#6b655b">Punjab, 2 villages</text>
<text x="0" y="46" text-anchor="start" font-size="12" font-weight="400" fill="#6b655b">Zone: Mixed</text>
<rect x="0" y="57" width="12" height="12" fill="#86bd83"/>
<rect x="0" y="57" width="12" height="12" fill="url(#hatch)"/>
<text x="17" y="67" text-anchor="start" font-size="12" font-weight="400" fill="#26231e">Rice</text>
<text x="134" y="67" text-anchor="end" font-size="12" font-weight="400" fill="#26231e">75</text>
<text x="134" y="67" text-anchor="start" font-size="12" font-weight="400" fill="#26231e">*</text>
<text x="200" y="67" text-anchor="end" font-size="12" font-weight="400" fill="#6b655b">±100%</text>
<rect x="0" y="74" width="12" height="12" fill="#ecc561"/>
<text x="17" y="84" text-anchor="start" font-size="12" font-weight="400" fill="#26231e">Wheat</text>
<text x="134" y="84" text-anchor="end" font-size="12" font-weight="400" fill="#26231e">675</text>
<text x="200" y="84" text-anchor="end" font-size="12" font-weight="400" fill="#6b655b">±12%</text>
<polyline points="0,91 200,91" fill="none" stroke="#9a9386"/>
<text x="17" y="105" text-anchor="start" font-size="12" font-weight="700" fill="#26231e">Total</text>
<text x="134" y="105" text-anchor="end" font-size="12" font-weight="700" fill="#26231e">750</text>
<text x="200" y="105" text-anchor="end" font-size="12" font-weight="400" fill="#6b655b">recorded</text>
</g>
</g>
<g transform="translate(228 28)">
<g class="card">
<text x="0" y="12" text-anchor="start" font-size="13" font-weight="700" fill="#26231e">Dadu</text>
<text x="0" y="29" text-anchor="start" font-size="13" font-weight="700" fill="#26231e">&amp; Badin</text>
<text x="0" y="46" text-anchor="start" font-size="12" font-weight="400" fill="#6b655b">Sindh, 2 villages</text>
<text x="0" y="63" text-anchor="start" font-size="12" font-weight="400" fill="#6b655b">Zone: Rice</text>
<rect x="0" y="74" width="12" height="12" fill="#ecc561"/>
<text x="17" y="84" text-anchor="start" font-size="12" font-weight="400" fill="#26231e">Wheat</text>
<text x="148" y="84" text-anchor="end" font-size="12" font-weight="400" fill="#26231e">250</text>
<text x="200" y="84" text-anchor="end" font-size="12" font-weight="400" fill="#6b655b">±20%</text>
<polyline points="0,91 200,91" fill="none" stroke="#9a9386"/>
<text x="17" y="105" text-anchor="start" font-size="12" font-weight="700" fill="#26231e">Total</text>
<text x="148" y="105" text-anchor="end" font-size="12" font-weight="700" fill="#26231e">250</text>
<text x="200" y="105" text-anchor="end" font-size="12" font-weight="400" fill="#6b655b">±20%</text>
<text x="200" y="122" text-anchor="end" font-size="12" font-weight="400" fill="#6b655b">partly recorded</text>
</g>
</g>
</g>
<g transform="translate(56 863)">
<text x="0" y="36" text-anchor="start" font-size="12" font-weight="400" fill="#6b655b">* Unreliable: it rests on one village or none, its standard error is above 30%, or its column has fewer than 2 sampled villages.</text>
<text x="0" y="53" text-anchor="start" font-size="12" font-weight="400" fill="#6b655b">± is one standard error, from the variation between villages. Hectares are rounded up or down so that they add up to each total.</text>
<text x="0" y="70" text-anchor="start" font-size="12" font-weight="400" fill="#6b655b">A total that says “recorded” is the sum of its districts&#39; farmland records, and has no sampling error. Its crops&#39; ± is for their shares of it.</text>
<text x="0" y="87" text-anchor="start" font-size="12" font-weight="400" fill="#6b655b">* A recorded column&#39;s crops are also unreliable if one village has more than half of its farmland, or if it has fewer than 2 villages with farmland.</text>
<text x="0" y="104" text-anchor="start" font-size="12" font-weight="400" fill="#6b655b">A column that says “partly recorded” has some districts that were scaled to records and some that weren&#39;t. Its ± and marks are those of a sample.</text>
</g>
</svg>
