<svg xmlns="http://www.w3.org/2000/svg" width="1346" height="244" viewBox="0 0 1346 244" font-family="Helvetica, Arial, sans-serif">
<rect width="100%" height="100%" fill="#ffffff"/>
<defs>
<pattern id="unrecorded" width="5" height="5" patternUnits="userSpaceOnUse" patternTransform="rotate(45)"><rect width="5" height="5" fill="#eceef2"/><rect width="1.4" height="5" fill="#b9bdc9"/></pattern>
<pattern id="disputed" width="3" height="3" patternUnits="userSpaceOnUse" patternTransform="rotate(-45)"><rect width="3" height="3" fill="#eceef2"/><rect width="1.4" height="3" fill="#5d6272"/></pattern>
</defs>
<text x="24.0" y="40" font-size="22" font-weight="700" fill="#23283a" text-anchor="start">Sleep chart</text>
<text x="24.0" y="60" font-size="12" font-weight="400" fill="#6d7285" text-anchor="start">2 Mar 2026 to 4 Mar 2026. Each row is 24 hours, from 07:00.</text>
<rect x="24.0" y="76" width="20.0" height="11" fill="#e2703a"/>
<text x="52.0" y="86" font-size="12" font-weight="400" fill="#23283a" text-anchor="start">Nap A: usually 12:30-14:00. Still taken.</text>
<line x1="25.0" y1="100" x2="43.0" y2="100" stroke="#f5a800" stroke-width="2.5" stroke-linecap="round"/>
<text x="52.0" y="104" font-size="12" font-weight="400" fill="#23283a" text-anchor="start">Bedtime: usually 19:30.</text>
<rect x="112.0" y="126" width="20.0" height="11" fill="#34447a"/>
<text x="137.0" y="135" font-size="10" font-weight="400" fill="#6d7285" text-anchor="start">night sleep</text>
<rect x="215.0" y="126" width="20.0" height="11" fill="#8d97bd"/>
<text x="240.0" y="135" font-size="10" font-weight="400" fill="#6d7285" text-anchor="start">one-off nap</text>
<rect x="318.0" y="126" width="20.0" height="11" fill="#fdf5df"/>
<text x="343.0" y="135" font-size="10" font-weight="400" fill="#6d7285" text-anchor="start">awake</text>
<rect x="391.0" y="126" width="20.0" height="11" fill="url(#unrecorded)"/>
<text x="416.0" y="135" font-size="10" font-weight="400" fill="#6d7285" text-anchor="start">unknown: no notes</text>
<rect x="524.0" y="126" width="20.0" height="11" fill="url(#disputed)"/>
<text x="549.0" y="135" font-size="10" font-weight="400" fill="#6d7285" text-anchor="start">unknown: notes disagree</text>
<rect x="687.0" y="127" width="20.0" height="9" rx="2" fill="none" stroke="#6d7285" stroke-dasharray="3 2"/>
<text x="712.0" y="135" font-size="10" font-weight="400" fill="#6d7285" text-anchor="start">nap missed on a well-recorded day</text>
<text x="24.0" y="177" font-size="9" font-weight="700" fill="#23283a" text-anchor="start">Mar 2026</text>
<text x="106.0" y="177" font-size="9" font-weight="400" fill="#6d7285" text-anchor="end">Mon 02</text>
<rect x="112.0" y="168" width="54.0" height="11" fill="url(#unrecorded)"/>
<rect x="166.0" y="168" width="144.0" height="11" fill="#fdf5df"/>
<rect x="310.0" y="168" width="54.0" height="11" fill="#34447a"/>
<rect x="364.0" y="168" width="198.0" height="11" fill="#fdf5df"/>
<rect x="562.0" y="168" width="396.0" height="11" fill="#34447a"/>
<rect x="958.0" y="168" width="18.0" height="11" fill="url(#unrecorded)"/>
<rect x="992.0" y="168" width="50.0" height="11" fill="#34447a"/>
<rect x="1042.0" y="168" width="8.0" height="11" fill="url(#unrecorded)"/>
<text x="1130.0" y="177" font-size="9" font-weight="400" fill="#23283a" text-anchor="end">12h30</text>
<text x="1180.0" y="177" font-size="9" font-weight="400" fill="#6d7285" text-anchor="end">2h00</text>
<text x="106.0" y="189" font-size="9" font-weight="400" fill="#6d7285" text-anchor="end">Tue 03</text>
<rect x="112.0" y="180" width="54.0" height="11" fill="url(#unrecorded)"/>
<rect x="166.0" y="180" width="144.0" height="11" fill="#fdf5df"/>
<rect x="310.0" y="180" width="54.0" height="11" fill="#34447a"/>
<rect x="364.0" y="180" width="198.0" height="11" fill="#fdf5df"/>
<rect x="562.0" y="180" width="396.0" height="11" fill="#34447a"/>
<rect x="958.0" y="180" width="18.0" height="11" fill="url(#unrecorded)"/>
<rect x="992.0" y="180" width="50.0" height="11" fill="#34447a"/>
<rect x="1042.0" y="180" width="8.0" height="11" fill="url(#unrecorded)"/>
<text x="1130.0" y="189" font-size="9" font-weight="400" fill="#23283a" text-anchor="end">12h30</text>
<text x="1180.0" y="189" font-size="9" font-weight="400" fill="#6d7285" text-anchor="end">2h00</text>
<text x="106.0" y="201" font-size="9" font-weight="400" fill="#6d7285" text-anchor="end">Wed 04</text>
<rect x="112.0" y="192" width="54.0" height="11" fill="url(#unrecorded)"/>
<rect x="166.0" y="192" width="144.0" height="11" fill="#fdf5df"/>
<rect x="310.0" y="192" width="54.0" height="11" fill="#34447a"/>
<rect x="364.0" y="192" width="198.0" height="11" fill="#fdf5df"/>
<rect x="562.0" y="192" width="396.0" height="11" fill="#34447a"/>
<rect x="958.0" y="192" width="18.0" height="11" fill="url(#unrecorded)"/>
<rect x="992.0" y="192" width="50.0" height="11" fill="#34447a"/>
<rect x="1042.0" y="192" width="8.0" height="11" fill="url(#unrecorded)"/>
<text x="1130.0" y="201" font-size="9" font-weight="400" fill="#23283a" text-anchor="end">12h30</text>
<text x="1180.0" y="201" font-size="9" font-weight="400" fill="#6d7285" text-anchor="end">2h00</text>
<rect x="111.5" y="165" width="1.0" height="41" fill="#8890a830"/>
<text x="112.0" y="161" font-size="10" font-weight="400" fill="#6d7285" text-anchor="middle">07:00</text>
<text x="112.0" y="217" font-size="10" font-weight="400" fill="#6d7285" text-anchor="middle">07:00</text>
<rect x="183.5" y="165" width="1.0" height="41" fill="#8890a830"/>
<text x="184.0" y="161" font-size="10" font-weight="400" fill="#6d7285" text-anchor="middle">09:00</text>
<text x="184.0" y="217" font-size="10" font-weight="400" fill="#6d7285" text-anchor="middle">09:00</text>
<rect x="255.5" y="165" width="1.0" height="41" fill="#8890a830"/>
<text x="256.0" y="161" font-size="10" font-weight="400" fill="#6d7285" text-anchor="middle">11:00</text>
<text x="256.0" y="217" font-size="10" font-weight="400" fill="#6d7285" text-anchor="middle">11:00</text>
<rect x="327.5" y="165" width="1.0" height="41" fill="#8890a830"/>
<text x="328.0" y="161" font-size="10" font-weight="400" fill="#6d7285" text-anchor="middle">13:00</text>
<text x="328.0" y="217" font-size="10" font-weight="400" fill="#6d7285" text-anchor="middle">13:00</text>
<rect x="399.5" y="165" width="1.0" height="41" fill="#8890a830"/>
<text x="400.0" y="161" font-size="10" font-weight="400" fill="#6d7285" text-anchor="middle">15:00</text>
<text x="400.0" y="217" font-size="10" font-weight="400" fill="#6d7285" text-anchor="middle">15:00</text>
<rect x="471.5" y="165" width="1.0" height="41" fill="#8890a830"/>
<text x="472.0" y="161" font-size="10" font-weight="400" fill="#6d7285" text-anchor="middle">17:00</text>
<text x="472.0" y="217" font-size="10" font-weight="400" fill="#6d7285" text-anchor="middle">17:00</text>
<rect x="543.5" y="165" width="1.0" height="41" fill="#8890a830"/>
<text x="544.0" y="161" font-size="10" font-weight="400" fill="#6d7285" text-anchor="middle">19:00</text>
<text x="544.0" y="217" font-size="10" font-weight="400" fill="#6d7285" text-anchor="middle">19:00</text>
<rect x="615.5" y="165" width="1.0" height="41" fill="#8890a830"/>
<text x="616.0" y="161" font-size="10" font-weight="400" fill="#6d7285" text-anchor="middle">21:00</text>
<text x="616.0" y="217" font-size="10" font-weight="400" fill="#6d7285" text-anchor="middle">21:00</text>
<rect x="687.5" y="165" width="1.0" height="41" fill="#8890a830"/>
<text x="688.0" y="161" font-size="10" font-weight="400" fill="#6d7285" text-anchor="middle">23:00</text>
<text x="688.0" y="217" font-size="10" font-weight="400" fill="#6d7285" text-anchor="middle">23:00</text>
<rect x="759.5" y="165" width="1.0" height="41" fill="#8890a830"/>
<text x="760.0" y="161" font-size="10" font-weight="400" fill="#6d7285" text-anchor="middle">01:00</text>
<text x="760.0" y="217" font-size="10" font-weight="400" fill="#6d7285" text-anchor="middle">01:00</text>
<rect x="831.5" y="165" width="1.0" height="41" fill="#8890a830"/>
<text x="832.0" y="161" font-size="10" font-weight="400" fill="#6d7285" text-anchor="middle">03:00</text>
<text x="832.0" y="217" font-size="10" font-weight="400" fill="#6d7285" text-anchor="middle">03:00</text>
<rect x="903.5" y="165" width="1.0" height="41" fill="#8890a830"/>
<text x="904.0" y="161" font-size="10" font-weight="400" fill="#6d7285" text-anchor="middle">05:00</text>
<text x="904.0" y="217" font-size="10" font-weight="400" fill="#6d7285" text-anchor="middle">05:00</text>
<rect x="975.5" y="165" width="1.0" height="41" fill="#8890a830"/>
<text x="976.0" y="161" font-size="10" font-weight="400" fill="#6d7285" text-anchor="middle">07:00</text>
<text x="976.0" y="217" font-size="10" font-weight="400" fill="#6d7285" text-anchor="middle">07:00</text>
<rect x="1039.5" y="165" width="1.0" height="41" fill="#aab0c4"/>
<text x="1040.0" y="161" font-size="10" font-weight="400" fill="#6d7285" text-anchor="middle">12h</text>
<text x="1130.0" y="161" font-size="10" font-weight="400" fill="#6d7285" text-anchor="end">asleep</text>
<text x="1180.0" y="161" font-size="10" font-weight="400" fill="#6d7285" text-anchor="end">unknown</text>
<rect x="310.0" y="168" width="54.0" height="11" fill="#8d97bd"/>
<rect x="310.0" y="180" width="54.0" height="11" fill="#8d97bd"/>
<rect x="310.0" y="192" width="54.0" height="11" fill="#8d97bd"/>
<rect x="310.0" y="168" width="54.0" height="11" fill="#e2703a"/>
<rect x="310.0" y="180" width="54.0" height="11" fill="#e2703a"/>
<rect x="310.0" y="192" width="54.0" height="11" fill="#e2703a"/>
<line x1="337.0" y1="174" x2="337.0" y2="186" stroke="#23283a" stroke-opacity="0.7" stroke-dasharray="none"/>
<line x1="337.0" y1="186" x2="337.0" y2="198" stroke="#23283a" stroke-opacity="0.7" stroke-dasharray="none"/>
<line x1="562.0" y1="174" x2="562.0" y2="186" stroke="#f5a800" stroke-width="2.5" stroke-linecap="round"/>
<line x1="562.0" y1="186" x2="562.0" y2="198" stroke="#f5a800" stroke-width="2.5" stroke-linecap="round"/>
</svg>
