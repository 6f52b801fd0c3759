1 | aeoncrpts | fruit vegetable sweet hot fish* meat | 28
2 | aeictpsnl | baked herb fruit drink cold* sweet meat vegetable | 44
3 | aeoctrsln | sweet cold fruit bar breakfast* fish italian baked drink hot* | 59
4 | aeimnrspl | fish italian sauce vegetable drink* herb cheese seafood bar sweet* fruit red | 84
5 | aeincpsmt | vegetable bar cold sauce italian* breakfast meat green pasta fish* seafood sweet herb | 87
6 | aeomrtlnc | cheese baked meat fish seafood* drink sweet red vegetable sauce* asian nut breakfast pasta | 112
7 | aeotpmrlc | pasta bar asian drink nut* grain green italian sauce cheese* red breakfast french sweet seafood* vegetable | 145
8 | aeoncmrlp | fish drink sweet meat vegetable* hot | 28
9 | aeitspmrl | breakfast baked vegetable fish sweet* hot herb fruit | 43
10 | aeolstcnm | fruit sweet meat hot green* vegetable seafood drink italian bar* | 58
11 | aeirtnlcp | cheese baked red fruit meat* sweet herb seafood green bar* cold italian | 82
12 | aeipmsnct | hot vegetable italian seafood cheese* sweet pasta breakfast baked bar* red herb sauce | 86
13 | aeipmtrcn | seafood green italian hot herb* fried fish french asian drink* grain cheese cold sauce | 109
14 | aeocmsntr | breakfast hot herb soup sauce* fruit meat fish grain seafood* pasta baked sweet asian cold* green | 144
15 | aeolrtcnm | fruit hot fish vegetable drink* sweet | 28
16 | aeormtspl | herb fruit fish hot drink* meat baked sweet | 44
17 | aeocmsptn | herb breakfast vegetable sweet drink* seafood cold fruit italian hot* | 58
18 | aeoclmrpt | cheese italian baked herb red* fish drink green meat bar* seafood hot | 82
19 | aeolsnprt | italian asian drink seafood baked* fried bar sweet fruit sauce* pasta breakfast vegetable | 88
20 | aeosnrtlm | bar asian meat fried sauce* pasta green drink grain italian* red hot fish herb | 108
21 | aeipclrnm | cheese sauce herb asian french* fruit drink italian fried cold* fish red grain meat baked* sweet | 147
22 | aeosrtlcn | sweet meat fish vegetable hot* fruit | 28
23 | aeiltrsmn | hot fish sweet drink herb* meat breakfast cold | 45
24 | aeopcmtns | baked drink italian sweet green* herb vegetable fruit seafood breakfast* | 60
25 | aeotlrnpc | bar sweet herb fruit breakfast* cheese green red seafood fish* hot vegetable | 83
26 | aeiltrspm | seafood vegetable drink fried herb* fruit meat red italian baked* sauce sweet cheese | 87
27 | aeipnrmsc | asian french sweet cheese fried* vegetable drink cold seafood meat* pasta red green italian | 110
28 | aeinsrpcl | asian fruit italian green breakfast* fried meat sauce french grain* cold sweet herb hot pasta* vegetable | 150
29 | aeorpcsln | vegetable fruit meat hot sweet* drink | 28
30 | aeistpmnr | breakfast cold meat sweet baked* herb vegetable fish | 45
31 | aeonrsmpt | fruit meat cold bar italian* drink sweet breakfast herb baked* | 58
32 | aeolrstnp | vegetable fish red sweet fruit* herb cold green cheese drink* hot italian | 83
33 | aeicsmlpt | breakfast fruit herb baked asian* fried cold pasta bar vegetable* cheese seafood sauce | 89
34 | aeolnptcs | seafood nut bar hot sauce* cold herb fried baked red* italian pasta french fish | 112
35 | aeincslrp | breakfast vegetable green grain seafood* cheese hot nut herb cold* sauce fried pasta soup sweet* fruit | 147
36 | aeomctnsr | hot fruit drink fish meat* vegetable | 28
37 | aeinpstcm | cold vegetable breakfast sweet herb* hot meat baked | 44
38 | aeirtpnlc | drink sweet fish bar fruit* baked herb vegetable seafood meat* | 58
39 | aeilrcstn | drink cold italian herb fish* breakfast bar red sauce fruit* cheese hot | 82
40 | aeirslcmt | baked fruit pasta sweet sauce* drink fried fish red cold* herb asian seafood | 88
41 | aeorcpslm | cheese green fried cold pasta* nut meat hot grain asian* sweet baked herb bar | 109
42 | aeilcmtrn | breakfast fish vegetable green italian* herb grain baked drink meat* soup fried bar pasta sauce* cheese | 149
43 | aeomctlsr | vegetable sweet fruit hot meat* fish | 28
44 | aeocpntsm | fruit meat drink breakfast hot* baked cold fish | 45
45 | aeirtcnpl | cold vegetable breakfast italian meat* hot baked bar sweet herb* | 59
46 | aeontpsmc | drink meat sauce fish hot* sweet fruit seafood green vegetable* breakfast cold | 82
47 | aeicsnprl | asian vegetable fruit cold drink* hot sweet meat breakfast fried* fish seafood red | 87
48 | aeonpslrc | fried vegetable french green hot* pasta italian fruit grain red* bar seafood nut cheese | 110
49 | aeotnmpls | green seafood sauce french herb* asian meat cheese cold fruit* hot baked soup vegetable drink* sweet | 144
50 | aeitspmrc | hot fruit fish sweet vegetable* drink | 28
51 | aeipntsmc | meat fruit herb baked hot* fish breakfast sweet | 45
52 | aeolscmtn | meat sweet fish fruit vegetable* breakfast baked hot bar green* | 58
53 | aeormltcs | green italian baked vegetable meat* cheese bar drink herb sweet* fruit red | 83
54 | aeirncmpt | italian fish green baked sauce* meat pasta cheese fruit red* seafood herb hot | 89
55 | aeilmtcnr | green nut red asian vegetable* cold herb bar meat fried* seafood sauce pasta breakfast | 108
56 | aeoclmnpt | sauce pasta seafood cheese drink* herb cold french italian vegetable* grain sweet bar soup baked* red | 153
57 | aeimpslrc | vegetable drink meat fish fruit* sweet | 28
58 | aeictrpnm | fish vegetable cold drink herb* fruit breakfast hot | 45
59 | aeotsnmlp | green cold vegetable sweet baked* hot meat fish breakfast drink* | 58
60 | aeinslrcm | baked drink hot cheese cold* breakfast fish sauce seafood bar* vegetable herb | 82
61 | aeonplcsm | herb seafood meat sweet fried* vegetable asian bar cold pasta* hot fish italian | 88
62 | aeimnplsr | hot asian baked cold bar* nut red french seafood fried* breakfast grain fish pasta | 105
63 | aeoprslmt | grain cold hot sweet fried* asian italian pasta bar baked* breakfast red nut fish vegetable* french | 146
64 | aeiptrncl | vegetable hot fruit sweet meat* drink | 28
65 | aeompscrn | fish herb baked meat cold* drink hot breakfast | 44
66 | aeolpmtnc | green sweet herb vegetable italian* baked seafood fish meat breakfast* | 60
67 | aeoptlrsm | cold sauce vegetable meat red* bar fruit green seafood sweet* cheese hot | 84
68 | aeoptlnms | cheese asian drink vegetable sweet* herb fried pasta red seafood* meat sauce fish | 86
69 | aeornmslc | grain cold hot asian vegetable* sweet seafood fried fish bar* nut herb italian cheese | 109
70 | aeimcsprl | seafood fried french fruit bar* soup herb breakfast sweet hot* grain red drink fish sauce* italian | 148
71 | aeorcmnlp | drink hot meat fruit fish* vegetable | 28
72 | aeotrcsml | baked drink sweet hot cold* fruit meat vegetable | 44
73 | aeormpnls | breakfast sweet green fruit baked* bar cold italian meat hot* | 59
74 | aeicltnpm | drink meat cheese fruit italian* vegetable sweet hot sauce herb* green breakfast | 82
75 | aeospmctn | baked cold drink meat fruit* breakfast seafood sweet hot bar* herb vegetable sauce | 88
76 | aeonlrcsp | french green red italian sauce* sweet meat cheese cold vegetable* asian fruit hot baked | 111
77 | aeiscmrnl | baked herb vegetable sauce meat* italian fish red green nut* drink grain asian fruit bar* cold | 151
78 | aeospmcnr | hot meat sweet fruit vegetable* drink | 28
79 | aeitmsnrc | hot breakfast drink fruit meat* herb baked cold | 44
80 | aeoprsncm | vegetable green meat fruit fish* baked hot cold herb seafood* | 58
81 | aeimlnrsc | fish baked hot herb sweet* drink italian green vegetable sauce* meat breakfast | 83
82 | aeimlsprt | meat fried cold sweet green* fruit cheese drink bar italian* asian baked herb | 88
83 | aeinslrct | red meat fried herb breakfast* pasta asian fish hot cold* sweet vegetable drink nut | 108
84 | aeopnltsm | seafood green breakfast sauce italian* fried pasta soup fruit asian* cheese hot french nut herb* fish | 150
85 | aeontcplr | vegetable sweet drink fruit fish* meat | 28
86 | aeocnpstl | breakfast herb cold baked vegetable* fruit hot meat | 45
87 | aeolsncmp | vegetable fish green sweet meat* seafood fruit baked bar breakfast* | 56
88 | aeicrnstp | drink red sweet cold fish* vegetable breakfast baked cheese sauce* hot herb | 83
89 | aeitncmpr | italian baked cheese meat sauce* red drink sweet fried bar* hot fish fruit | 88
90 | aeotrlnsm | baked cold sauce vegetable seafood* green bar red italian sweet* cheese herb meat asian | 110
91 | aeoptclsr | drink hot fish herb cold* vegetable green cheese meat sauce* soup nut grain breakfast bar* fried | 153
92 | aeolnmscp | hot fish drink meat vegetable* sweet | 28
93 | aeisrptcn | sweet cold drink vegetable herb* fish hot baked | 44
94 | aeirsmltc | drink cold baked bar meat* italian green fish sweet herb* | 58
95 | aeinlcprm | bar cold breakfast drink sweet* fish fruit italian seafood red* herb cheese | 83
96 | aeislntcm | green fried cheese fish sweet* cold drink herb bar asian* sauce italian meat | 88
97 | aeirlcnsm | red french cheese herb pasta* grain sweet meat seafood italian* cold baked green vegetable | 111
98 | aeimlrnsp | sauce herb cold cheese fish* sweet asian vegetable french soup* fruit green fried breakfast baked* pasta | 138
99 | aeinlmprc | vegetable meat drink sweet fruit* hot | 28
100 | aeirlcnts | cold fish baked herb fruit* drink breakfast hot | 45
101 | aeipnmstl | italian herb breakfast drink sweet* vegetable baked green cold seafood* | 59
102 | aeoprlcts | italian cheese sweet baked bar* seafood meat cold vegetable hot* breakfast fish | 84
103 | aeiptlsrn | drink bar sauce fried italian* vegetable fruit cold fish meat* sweet red green | 88
104 | aeocprlns | grain cold fried french meat* green bar baked cheese red* pasta fish seafood drink | 107
105 | aeimrcstl | cheese italian pasta red bar* french seafood fish vegetable asian* hot fried nut breakfast sweet* cold | 147
106 | aeotmcnrl | hot vegetable drink sweet meat* fish | 28
107 | aeortmlsn | drink vegetable cold fruit hot* fish herb meat | 44
108 | aeiptmsrl | seafood sweet italian bar cold* meat baked vegetable fruit herb* | 58
109 | aeopmcnlt | hot cheese drink meat italian* cold herb fruit seafood green* sauce baked | 84
110 | aeorscplm | fried seafood breakfast baked herb* green cheese drink pasta cold* sweet sauce bar | 87
111 | aeomnslpr | hot italian asian herb nut* vegetable fruit baked sauce pasta* grain breakfast red french | 111
112 | aeopncsrt | soup sweet fried grain asian* cold nut hot pasta green* vegetable herb seafood baked red* sauce | 146
113 | aeiplmtns | drink vegetable fish sweet meat* hot | 28
114 | aeotmcplr | fish hot baked meat herb* sweet vegetable cold | 44
115 | aeisrpcmn | fruit drink seafood hot baked* fish bar sweet meat breakfast* | 56
116 | aeocprlst | green hot fruit drink vegetable* meat breakfast red italian herb* cold baked | 83
117 | aeitrmplc | bar baked seafood pasta herb* vegetable fish sauce meat fruit* drink red green | 88
118 | aeitslrcn | red fried italian sweet drink* breakfast asian cheese sauce french* nut seafood fish hot | 109
119 | aeoclrnps | hot sweet soup herb green* vegetable baked breakfast nut fish* bar drink italian red pasta* french | 156
120 | aeinlctpm | vegetable hot drink fish fruit* sweet | 28
121 | aeilmsptn | sweet cold fruit meat baked* herb drink hot | 44
122 | aeirnmstc | sweet seafood italian cold hot* baked drink herb fruit green* | 58
123 | aeimntsrp | baked cheese vegetable cold breakfast* italian sauce herb meat fish* bar hot | 84
124 | aeopctnrm | fried herb cold cheese italian* fruit green meat vegetable breakfast* asian fish seafood | 88
125 | aeicnpmrl | cheese nut meat red breakfast* hot fruit italian grain baked* sweet sauce pasta cold | 111
126 | aeotnlrcs | fish soup red herb sauce* nut cheese italian meat breakfast* pasta grain asian vegetable seafood* hot | 148
127 | aeimsctnl | meat fruit fish vegetable drink* sweet | 28
128 | aeotncrlp | baked hot fruit vegetable sweet* herb cold meat | 44
129 | aeotcnlrp | breakfast fruit herb seafood vegetable* hot green bar italian drink* | 59
130 | aeimntrcl | cold cheese green bar breakfast* hot seafood italian sauce meat* baked fruit | 83
131 | aeipnmlrs | red herb cheese green pasta* hot fruit seafood asian vegetable* sweet sauce drink | 89
132 | aeorncmps | hot breakfast french meat cold* drink seafood italian cheese bar* sweet pasta red vegetable | 110
133 | aeiptmlsc | italian baked french sauce nut* fruit vegetable fish cold bar* breakfast grain seafood meat asian* cheese | 145
134 | aeitcslnr | drink hot fruit sweet meat* fish | 28
135 | aeocrmlps | fruit meat herb vegetable cold* hot drink baked | 44
136 | aeosnlrpm | vegetable baked cold herb sweet* italian breakfast fish green meat* | 59
137 | aeoncltpr | fish italian cheese bar cold* herb sweet red meat breakfast* drink fruit | 83
138 | aeorpsnlt | vegetable fruit cold hot drink* bar fish breakfast asian italian* sweet baked sauce | 88
139 | aeipsltmr | green fried asian red bar* hot drink breakfast cold herb* vegetable fruit sweet baked | 111
140 | aeisrlntc | vegetable soup italian french fish* baked sauce breakfast hot meat* grain nut cheese asian pasta* herb | 152
141 | aeilpcsmn | vegetable fruit sweet meat hot* fish | 28
142 | aeilsrncp | fish vegetable cold sweet breakfast* hot drink baked | 44
143 | aeimcrlpn | bar drink fruit breakfast cold* seafood vegetable green italian hot* | 59
144 | aeipmcrls | herb bar fish sauce sweet* hot baked cheese meat italian* red green | 84
145 | aeiltpsrc | baked asian red pasta herb* sauce seafood fish cheese vegetable* green bar cold | 89
146 | aeimpntsc | hot pasta sweet baked green* meat fruit fried drink fish* grain nut sauce bar | 109
147 | aeipsntrl | green red fried hot sauce* baked cheese grain breakfast fruit* cold drink meat asian french* herb | 147
148 | aeipctrns | meat fruit drink hot vegetable* fish | 28
149 | aeomplrst | fruit drink vegetable baked meat* hot fish cold | 44
150 | aeotsnmcl | fruit baked seafood green cold* bar italian meat fish drink* | 59
151 | aeiltscmn | bar seafood hot drink sweet* baked red vegetable sauce fish* cold herb | 84
152 | aeicrlmpn | fish green baked fried pasta* fruit cold sauce herb breakfast* sweet seafood hot | 88
153 | aeicnpslt | seafood drink hot herb fruit* sweet fried sauce french italian* meat green cheese grain | 111
154 | aeitplncs | red fruit drink vegetable grain* meat french breakfast pasta nut* hot italian cheese baked cold* soup | 147
155 | aeotcmpln | hot sweet fruit meat drink* fish | 28
156 | aeolcmrpn | vegetable cold sweet fruit baked* drink meat hot | 44
157 | aeopcnrlt | drink meat herb bar sweet* hot cold italian baked fish* | 58
158 | aeopmnrts | italian drink sweet baked sauce* cheese hot fruit green meat* vegetable fish | 83
159 | aeirnltcm | green herb baked vegetable cheese* hot asian fried drink cold* seafood sauce breakfast | 90
160 | aeitslpcm | hot herb breakfast pasta grain* fruit cold cheese meat bar* asian nut sauce green | 109
161 | aeotlcrsn | fruit grain baked bar italian* cheese sweet green asian drink* breakfast soup meat vegetable red* cold | 150
162 | aeormlnsc | meat sweet vegetable hot drink* fish | 28
163 | aeilcrnmt | cold baked fish vegetable breakfast* hot fruit meat | 44
164 | aeonrsctp | drink fish green seafood fruit* meat baked italian breakfast vegetable* | 58
165 | aeirnpmcl | drink fruit red sauce cheese* meat vegetable bar baked green* breakfast fish | 85
166 | aeosltrnp | cheese breakfast red sauce green* baked asian pasta fish fruit* bar meat hot | 88
167 | aeotlrmpn | breakfast green cold french hot* fried drink nut sauce bar* asian fish seafood baked | 109
168 | aeipnlsrt | vegetable hot italian cold bar* breakfast meat seafood herb sauce* cheese asian sweet pasta fried* soup | 146
169 | aeocpnrts | fish sweet meat hot fruit* vegetable | 28
170 | aeopmsnrl | cold baked hot vegetable herb* drink sweet breakfast | 44
171 | aeoscrnmt | vegetable bar seafood green hot* herb fish drink meat baked* | 58
172 | aeirtspnl | fish sweet italian sauce seafood* baked hot bar herb meat* red vegetable | 83
173 | aeolcrmtn | bar fish red meat green* herb pasta italian drink breakfast* hot sweet sauce | 87
174 | aeicrlstm | sauce pasta grain nut red* cold meat vegetable bar fish* asian sweet baked green | 110
175 | aeisncplt | grain hot breakfast italian bar* pasta herb fruit sauce sweet* seafood fried asian nut meat* french | 153
176 | aeirmntsc | meat sweet fruit vegetable drink* fish | 28
177 | aeorcsptl | vegetable breakfast fish meat baked* drink herb sweet | 44
178 | aeimrsncp | fruit bar vegetable cold drink* fish herb green seafood breakfast* | 60
179 | aeinprlts | vegetable sauce fish italian cold* green seafood cheese herb baked* bar sweet | 84
180 | aeonmstlr | asian cold seafood drink sweet* sauce red hot breakfast fish* cheese green bar | 89
181 | aeilpsmct | cheese green hot fish cold* nut vegetable french herb sauce* asian bar seafood breakfast | 110
182 | aeinrslpc | vegetable fried fruit hot seafood* sauce soup bar green meat* grain cheese italian drink nut* breakfast | 146
183 | aeitmclsn | drink sweet fish hot fruit* meat | 28
184 | aeirlnmpc | sweet fruit baked hot vegetable* fish meat drink | 44
185 | aeiptmrls | sweet fish italian hot bar* vegetable breakfast baked meat drink* | 59
186 | aeistplnm | fish red italian sweet herb* meat breakfast cold sauce hot* cheese drink | 86
187 | aeiplmcrt | seafood fish hot green pasta* red cheese herb bar fruit* breakfast drink italian | 87
188 | aeocmtlsr | bar french vegetable pasta cheese* red grain hot sauce fish* cold herb asian nut | 109
189 | aeolmsntr | cheese red hot breakfast italian* fish vegetable fried sauce baked* meat herb sweet green french* drink | 146
190 | aeirnspcl | fruit sweet meat fish hot* drink | 28
191 | aeimpsrnc | cold vegetable drink fruit breakfast* fish hot meat | 44
192 | aeolptmsc | meat baked drink cold hot* herb seafood italian bar fish* | 58
193 | aeitmlscr | cheese vegetable herb breakfast sauce* meat red baked drink fish* italian sweet | 82
194 | aeoprmtsn | cheese sweet bar italian hot* green red asian cold herb* fried pasta vegetable | 87
195 | aeinrtslm | breakfast herb green vegetable grain* red asian drink sauce meat* french bar pasta sweet | 109
196 | aeipsmtnc | herb sauce italian baked fruit* grain breakfast vegetable asian nut* red cheese meat green pasta* cold | 147
197 | aeocprtls | meat fish sweet hot drink* vegetable | 28
198 | aeopltmcr | hot fish sweet cold herb* meat drink vegetable | 44
199 | aeislrmct | green fish cold drink bar* italian vegetable hot baked herb* | 58
200 | aeisltmcn | herb vegetable bar fish drink* baked seafood italian cold cheese* green hot | 83
201 | aeinprtml | italian seafood fish green meat* cheese vegetable herb fried hot* red sauce baked | 88
202 | aeocmsltn | sauce red herb cold pasta* seafood green grain french bar* nut vegetable sweet cheese | 108
203 | aeirctmsp | green fruit vegetable cold french* pasta sauce fried fish hot* baked cheese soup breakfast bar* herb | 150
204 | aeiptnlsm | fruit drink hot meat vegetable* sweet | 28
205 | aeorsltnp | herb baked meat drink fruit* vegetable fish cold | 44
206 | aeincslrm | fruit bar italian cold baked* drink herb green sweet vegetable* | 58
207 | aeincrtsm | fruit breakfast vegetable baked sauce* cold red cheese seafood bar* fish italian | 84
208 | aeontrlmc | fried fish breakfast drink vegetable* fruit asian sweet italian cold* bar cheese seafood | 88
209 | aeocsmrln | vegetable fruit drink cheese sauce* fried red seafood bar french* green grain nut baked | 109
210 | aeoltmrnc | italian fruit baked seafood sweet* vegetable sauce grain breakfast bar* nut french pasta drink soup* fish | 153
211 | aeomlsncr | drink meat vegetable sweet fruit* fish | 28
212 | aeoptmrln | vegetable herb hot fish baked* sweet fruit drink | 44
213 | aeintrlsc | cold fruit green vegetable meat* italian herb sweet seafood baked* | 58
214 | aeotcrmsn | cheese herb cold sauce breakfast* bar vegetable fruit seafood red* sweet drink | 82
215 | aeitplmrn | italian red hot vegetable bar* sauce breakfast cheese meat cold* fruit fried pasta | 88
216 | aeopsctrn | fish seafood fried asian sauce* baked meat fruit nut grain* italian hot cold sweet | 111
217 | aeicntmrs | green fruit fried soup cold* vegetable italian cheese breakfast sauce* herb french bar asian red* seafood | 148
218 | aeimprtlc | fruit vegetable hot sweet drink* fish | 28
219 | aeoptcrms | fruit herb drink sweet meat* breakfast vegetable hot | 44
220 | aeitplrms | breakfast vegetable fruit baked italian* meat herb green drink cold* | 59
221 | aeipnclmt | herb red baked bar drink* meat italian vegetable green hot* sweet fruit | 82
222 | aeorptsml | fish baked hot cheese asian* vegetable pasta fruit cold red* green seafood italian | 86
223 | aeinscmlr | drink fruit sauce pasta hot* vegetable meat fish bar italian* sweet herb cheese seafood | 110
224 | aeicpntml | nut soup red sweet grain* drink cold asian baked fried* meat herb pasta sauce fish* italian | 140
225 | aeimnrtcs | fruit vegetable fish meat hot* sweet | 28
226 | aeontcplm | herb cold drink fish hot* sweet fruit baked | 44
227 | aeicltnrm | green seafood fruit meat fish* herb breakfast cold baked vegetable* | 59
228 | aeipclrtn | hot vegetable bar drink fruit* herb cold seafood cheese italian* green sauce | 84
229 | aeistrcnm | sauce vegetable red fruit drink* hot italian seafood cheese herb* breakfast bar asian | 88
230 | aeitmpsrc | fish drink green grain red* hot cold nut herb seafood* fruit baked vegetable bar | 110
231 | aeitmclps | bar nut cheese asian meat* cold hot french baked red* fish sauce green fruit fried* sweet | 142
232 | aeorplmcs | hot fruit drink meat sweet* fish | 28
233 | aeotsplnc | cold vegetable baked breakfast drink* meat herb hot | 45
234 | aeorcmtsp | bar italian breakfast fruit fish* cold hot sweet meat baked* | 58
235 | aeiscnptm | meat drink green seafood bar* sauce breakfast vegetable cold cheese* baked hot | 82
236 | aeirnpctm | cold red seafood green asian* breakfast meat pasta fruit bar* italian cheese herb | 88
237 | aeormcsnt | breakfast fish cold hot fruit* nut herb meat french italian* seafood vegetable fried bar | 111
238 | aeistrpmn | french baked italian vegetable herb* breakfast grain red hot pasta* fruit fried drink bar asian* sweet | 149
239 | aeismcnrp | drink fish hot sweet vegetable* fruit | 28
240 | aeiscnrlp | baked vegetable herb drink cold* fruit fish hot | 44
241 | aeitpslcm | herb fish cold seafood baked* sweet green bar hot meat* | 58
242 | aeinptmrl | meat drink bar fruit green* italian hot seafood red vegetable* breakfast sweet | 83
243 | aeocnptrl | italian seafood meat cold bar* drink fruit herb sauce baked* green hot fried | 88
244 | aeotprncs | fruit seafood pasta french baked* meat herb red drink fish* asian green breakfast italian | 111
245 | aeorlstpm | italian pasta hot fruit nut* sweet grain baked herb cheese* sauce vegetable breakfast asian soup* meat | 148
246 | aeoslpctn | fish vegetable sweet hot fruit* drink | 28
247 | aeostncrm | hot fruit baked sweet meat* vegetable herb fish | 44
248 | aeitrclms | fish herb fruit drink breakfast* sweet italian green hot seafood* | 59
249 | aeorlmcsn | cheese meat fish baked sauce* red fruit herb sweet seafood* cold vegetable | 82
250 | aeiscntpm | baked fruit herb breakfast fish* asian sweet seafood cheese red* meat pasta fried | 88
251 | aeimlptcr | hot drink sauce bar vegetable* sweet herb cheese nut asian* red fish italian fruit | 109
252 | aeoplcrts | herb soup red nut italian* drink breakfast asian bar cold* hot pasta sauce sweet cheese* vegetable | 149
253 | aeospmlcn | fish fruit hot drink vegetable* meat | 28
254 | aeirptsmc | breakfast herb cold baked sweet* meat drink fruit | 45
255 | aeiprsntm | breakfast green vegetable italian meat* sweet fish cold baked seafood* | 58
256 | aeinslpct | hot bar vegetable red cold* sauce green italian drink meat* seafood breakfast | 81
257 | aeomsltnr | vegetable asian meat pasta fruit* hot bar seafood fish green* sweet baked breakfast | 88
258 | aeocrtlmp | hot fried cold herb sweet* red bar breakfast sauce fish* baked meat pasta fruit | 110
259 | aeimrlpsc | cheese herb seafood french baked* italian meat pasta asian sweet* red vegetable breakfast grain green* nut | 153
260 | aeorcmtln | fish meat fruit sweet drink* hot | 28
261 | aeormlsnp | breakfast meat hot baked fish* herb vegetable sweet | 45
262 | aeotrmsnl | drink cold bar breakfast sweet* vegetable baked fish fruit meat* | 59
263 | aeictpslm | herb fish italian hot seafood* vegetable fruit breakfast bar sauce* drink baked | 83
264 | aeitclsmp | seafood meat baked cold herb* sauce drink bar sweet vegetable* fried hot italian | 89
265 | aeosnmtcr | green baked vegetable italian fruit* pasta nut asian french sauce* fried hot bar drink | 110
266 | aeotnmrps | fruit vegetable asian red hot* herb bar drink french fish* breakfast meat pasta cold italian* soup | 148
267 | aeoslcnrp | hot fruit meat sweet vegetable* fish | 28
268 | aeormslnt | fish cold breakfast drink sweet* vegetable baked meat | 44
269 | aeolptmcn | fish hot cold bar drink* green herb sweet baked seafood* | 58
270 | aeipsrtlc | green bar cheese vegetable drink* breakfast seafood hot fish cold* meat italian | 83
271 | aeostrplm | fruit drink italian bar asian* seafood red sweet fish vegetable* pasta green sauce | 86
272 | aeosmpntl | sweet grain seafood breakfast fish* nut pasta meat cheese french* hot italian green fried | 108
273 | aeinslrpm | seafood nut soup meat sauce* cold herb bar red vegetable* cheese baked grain pasta fried* green | 148
274 | aeomcrplt | vegetable fruit hot fish drink* meat | 28
275 | aeimnslrp | hot vegetable sweet cold baked* drink meat breakfast | 44
276 | aeirpslcm | drink herb cold fruit meat* bar hot sweet seafood italian* | 60
277 | aeisntrpl | breakfast sweet vegetable green fish* herb cold hot cheese sauce* italian fruit | 83
278 | aeispcnml | bar green pasta baked italian* vegetable fried breakfast sweet fish* meat fruit hot | 88
279 | aeitmnrcs | french drink baked green seafood* italian red herb cold sauce* nut cheese asian fish | 110
280 | aeomlsptr | french asian bar vegetable grain* green meat italian drink seafood* red fish fruit herb cold* sauce | 144
281 | aeomsntrl | vegetable fish drink meat fruit* sweet | 28
282 | aeicmlrpt | drink cold sweet meat breakfast* hot vegetable herb | 44
283 | aeocrlstn | hot baked drink breakfast italian* green cold sweet herb fish* | 59
284 | aeosrtlmc | fish red green vegetable baked* sweet bar herb cold meat* hot cheese | 84
285 | aeomnctpr | herb pasta green baked cheese* vegetable asian drink bar seafood* hot fish italian | 90
286 | aeoptcrsn | drink breakfast asian italian cheese* hot seafood red cold fish* grain vegetable fruit fried | 109
287 | aeolsmtcp | bar pasta fried drink nut* sauce green baked red vegetable* breakfast meat fruit italian grain* hot | 149
288 | aeimpcnts | meat drink vegetable fish sweet* hot | 28
289 | aeilrntms | fruit fish sweet cold baked* hot vegetable herb | 44
290 | aeolmprts | sweet green fish hot vegetable* fruit meat breakfast herb drink* | 58
291 | aeinlcsrp | fruit meat cold fish sauce* sweet italian drink seafood breakfast* baked red | 84
292 | aeocnlrpm | baked green sweet hot cheese* italian sauce herb cold pasta* seafood red breakfast | 91
293 | aeomptscl | meat asian green herb fruit* grain breakfast fried vegetable french* red seafood hot nut | 109
294 | aeocsmpnr | hot soup herb baked drink* fish vegetable sauce asian pasta* grain breakfast sweet italian seafood* nut | 146
295 | aeipcrsml | hot sweet meat fish vegetable* drink | 28
296 | aeotlcmpr | baked meat fruit fish cold* vegetable sweet hot | 44
297 | aeonsrclm | italian meat hot seafood breakfast* vegetable green herb cold baked* | 59
298 | aeirncltm | herb cold drink baked fruit* vegetable red italian sweet seafood* meat fish | 83
299 | aeinlmctr | fruit cold breakfast italian sauce* seafood hot fried meat asian* sweet fish baked | 88
300 | aeisrpctl | pasta red herb fish fried* cold sauce cheese sweet seafood* hot breakfast vegetable italian | 109
301 | aeoctrmsn | baked cold sweet asian green* hot sauce bar soup cheese* vegetable french herb fruit pasta* drink | 143
302 | aeolcrpms | hot drink fruit meat fish* sweet | 28
303 | aeislpmnt | meat cold fruit sweet baked* drink herb breakfast | 44
304 | aeirtcpms | vegetable meat drink bar seafood* cold green breakfast herb baked* | 58
305 | aeopnrclm | fruit vegetable fish italian breakfast* meat herb baked seafood bar* green sweet | 83
306 | aeomlcspr | fruit sweet bar sauce baked* cold green hot pasta meat* asian vegetable fish | 88
307 | aeoslrcmn | meat italian cold seafood fish* herb asian fried green red* sweet sauce bar breakfast | 110
308 | aeostrpnl | nut seafood vegetable fried asian* cheese sauce grain meat fish* green drink pasta french soup* cold | 148
309 | aeocstmrn | meat hot vegetable fish fruit* drink | 28
310 | aeiplrscm | hot fruit breakfast drink vegetable* meat herb sweet | 44
311 | aeocplrtm | seafood fruit green breakfast fish* cold baked bar italian vegetable* | 57
312 | aeipstrmc | baked herb drink sauce fruit* seafood cold fish meat red* breakfast hot | 83
313 | aeosrlmpn | drink fried sauce pasta red* asian cheese meat bar breakfast* fish hot sweet | 88
314 | aeilnmrcp | fish cold drink french breakfast* sweet vegetable italian seafood green* sauce red herb hot | 108
315 | aeitpmrcs | green seafood hot fish asian* soup breakfast french grain vegetable* cold cheese nut pasta fried* drink | 150
316 | aeomplcnr | meat hot drink fish fruit* vegetable | 28
317 | aeitlcnsm | fruit hot sweet fish herb* vegetable baked cold | 44
318 | aeintlmcr | baked green italian meat hot* seafood fish bar breakfast fruit* | 58
319 | aeimcpnrl | seafood sweet herb italian breakfast* green fish vegetable drink red* hot cold | 83
320 | aeipltmcn | breakfast asian italian seafood meat* baked fried bar pasta red* drink fish green | 88
321 | aeimplsnc | seafood fruit grain meat vegetable* hot bar nut fried sweet* asian cheese french pasta | 108
322 | aeomlscnt | red fried drink sauce baked* fruit hot nut green cold* pasta vegetable italian breakfast french* sweet | 151
323 | aeilncpmr | sweet drink fish fruit meat* hot | 28
324 | aeirtmnsl | herb cold meat vegetable fruit* breakfast hot baked | 44
325 | aeolsrntp | italian fish sweet herb vegetable* fruit drink meat seafood baked* | 59
326 | aeotlcsnr | fruit italian meat bar cold* green breakfast red baked seafood* drink vegetable | 83
327 | aeitlsncp | vegetable breakfast green italian hot* meat herb asian baked drink* sauce pasta fish | 88
328 | aeictlrsp | sweet asian cheese sauce red* fried grain meat drink herb* pasta hot fruit nut | 110
329 | aeontlcsp | drink fish red meat soup* cold fruit baked italian sweet* asian hot bar sauce french* herb | 141
330 | aeirpcmnt | sweet drink vegetable meat fish* hot | 28
331 | aeotrcnsm | hot breakfast drink vegetable fruit* fish baked herb | 44
332 | aeincrpst | drink green hot vegetable cold* baked italian meat herb bar* | 59
333 | aeirpsmcn | vegetable herb cheese cold italian* sauce green breakfast sweet drink* meat fruit | 84
334 | aeocspnmr | seafood sauce green red hot* cold cheese vegetable herb pasta* meat asian bar | 87
335 | aeostcrpn | cold vegetable pasta seafood asian* meat drink cheese herb sweet* baked grain breakfast red | 110
336 | aeomnprct | grain vegetable asian fried seafood* sweet herb cold bar cheese* fruit breakfast fish soup sauce* meat | 148
337 | aeortpnls | fruit sweet drink meat hot* vegetable | 28
338 | aeipnltcr | meat fruit baked cold hot* vegetable herb breakfast | 44
339 | aeolstcrp | drink hot fruit sweet green* herb italian vegetable fish baked* | 59
340 | aeotcrlsn | cheese fish sauce baked italian* herb green cold bar vegetable* hot seafood | 82
341 | aeitpsrml | fish baked fruit italian vegetable* drink cheese sweet red green* sauce cold breakfast | 88
342 | aeosclptn | meat cheese fruit asian green* italian cold bar pasta breakfast* grain vegetable red seafood | 111
343 | aeornlcmt | sauce cheese sweet fruit cold* baked green hot bar drink* italian nut red pasta seafood* fish | 148
344 | aeimtcnps | fruit hot drink vegetable sweet* fish | 28
345 | aeolctsnp | breakfast drink herb baked fish* vegetable sweet cold | 45
346 | aeiltnrms | drink hot herb vegetable italian* bar breakfast meat baked fish* | 59
347 | aeorlpnms | herb cheese baked green hot* fish italian meat vegetable seafood* cold sweet | 84
348 | aeimpslrt | red italian fried seafood asian* fruit baked breakfast sweet fish* green bar drink | 87
349 | aeirlsmtc | red cheese pasta bar vegetable* meat breakfast fish french cold* fried herb italian drink | 110
350 | aeilpmtcr | fried italian baked soup hot* asian green meat fish grain* vegetable herb seafood fruit french* cheese | 144
351 | aeocnrslm | sweet meat vegetable fruit fish* hot | 28
352 | aeortlcsn | breakfast cold drink fruit fish* vegetable sweet herb | 45
353 | aeolrnmtp | bar fish hot cold baked* drink green fruit vegetable meat* | 58
354 | aeomcrtns | green cold cheese seafood red* drink italian meat fruit baked* hot bar | 83
355 | aeontlsrc | cold sweet meat breakfast seafood* hot asian baked vegetable fish* green fruit herb | 88
356 | aeintrslp | grain breakfast herb fried green* pasta baked drink sauce meat* fruit fish cold cheese | 107
357 | aeoltscpn | vegetable soup red baked meat* hot green french bar drink* herb fried fruit cold asian* sauce | 146
358 | aeimpltnr | fish hot meat fruit drink* sweet | 28
359 | aeiptlrnm | cold hot baked drink breakfast* fish fruit meat | 44
360 | aeirtlcmp | fish green herb breakfast italian* seafood sweet fruit cold meat* | 59
361 | aeicpnsmt | green sauce fruit cheese cold* red sweet breakfast vegetable hot* meat bar | 83
362 | aeosnctpm | drink cheese italian cold hot* seafood fruit baked sweet sauce* vegetable asian bar | 89
363 | aeisrlctp | vegetable breakfast herb hot nut* asian sauce cheese grain drink* italian seafood french fish | 110
364 | aeotnsmpc | vegetable drink sauce breakfast cold* fruit bar fish fried hot* pasta herb green italian nut* soup | 149
