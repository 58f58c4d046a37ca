100 7 7
101 25 9
102 1 7
103 31 6
104 18 6
105 55 6
106 1 6
107 12 10
108 9 8
109 4 7
110 24 6
111 4 7
112 27 6
113 35 6
114 1 6
115 10 9
116 9 9
117 14 6
118 2 7
119 11 7
120 68 10
121 16 9
122 12 9
123 23 6
124 0 7
125 21 8
126 33 6
127 2 8
128 3 6
129 10 7
130 13 7
131 9 9
132 13 7
133 30 8
134 1 7
135 4 8
136 2 6
137 2 8
138 8 6
139 2 8
140 4 11
141 21 6
142 45 7
143 27 6
144 2 7
145 1 6
146 7 7
147 5 9
148 3 7
149 13 9
150 5 10
151 4 6
152 5 6
153 76 7
154 7 6
155 52 7
156 2 8
157 28 7
158 8 8
159 6 8
160 3 6
161 2 6
162 28 8
163 8 9
164 7 6
165 31 9
166 0 8
167 7 9
168 8 7
169 70 11
170 6 6
171 0 7
172 85 10
173 43 6
174 30 6
175 0 9
176 4 7
177 1 8
178 7 8
179 7 8
180 1 7
181 28 10
182 8 9
183 11 8
184 7 7
185 42 7
186 31 6
187 24 8
188 0 10
189 4 7
190 12 7
191 48 7
192 38 12
193 31 9
194 2 9
195 15 7
196 11 8
197 1 7
198 8 9
199 9 10
200 140 12
201 23 14
202 32 10
203 7 10
204 132 12
205 243 14
206 2 10
207 20 13
208 76 12
209 70 15
210 141 14
211 123 14
212 73 11
213 18 10
214 140 12
215 3 12
216 17 12
217 69 11
218 10 10
219 222 10
220 9 10
221 2 12
222 137 11
223 30 11
224 83 12
225 59 10
226 7 11
227 74 15
228 35 10
229 65 11
230 42 11
231 46 10
232 50 13
233 204 11
234 61 12
235 48 13
236 24 11
237 26 11
238 34 10
239 53 12
240 9 10
241 3 11
242 3 11
243 11 12
244 105 12
245 100 13
246 130 10
247 1 10
248 70 13
249 33 11
250 420 12
251 11 14
252 107 12
253 23 11
254 74 11
255 102 10
256 52 13
257 87 12
258 87 12
259 27 10
260 137 13
261 17 10
262 4 13
263 174 14
264 65 10
265 55 11
266 50 11
267 2 12
268 4 12
269 26 12
270 49 11
271 76 11
272 189 12
273 177 11
274 14 11
275 22 10
276 3 12
277 155 13
278 76 12
279 4 10
280 95 12
281 11 13
282 46 12
283 18 13
284 80 11
285 42 10
286 100 10
287 112 13
288 108 12
289 59 14
290 55 13
291 284 11
292 128 14
293 2 11
294 2 11
295 18 10
296 12 10
297 47 10
298 50 12
299 51 10
300 9848 14
301 41009 15
302 31977 14
303 26910 16
304 38999 15
305 28109 14
306 136465 15
307 2714 14
308 4747 14
309 137488 16
310 16661 14
311 4589 15
312 24871 15
313 7243 15
314 142859 15
315 41536 14
316 33212 18
317 27252 15
318 23224 14
319 11055 15
320 4784 16
321 16613 15
322 6712 15
323 16268 14
324 102392 14
325 158970 17
326 28164 15
327 2993 17
328 12095 14
329 11703 14
330 519 15
331 28526 14
332 29157 15
333 5403 14
334 21202 19
335 10352 15
336 9768 17
337 272 15
338 50010 14
339 9402 14
340 55948 16
341 146186 15
342 64121 15
343 54328 16
344 50884 15
345 10756 16
346 11496 15
347 26867 15
348 14094 15
349 50826 15
350 20702 16
351 10058 17
352 16883 14
353 10903 14
354 22027 15
355 42519 15
356 777 15
357 2252 15
358 4425 16
359 22668 17
360 30716 17
361 3933 19
362 40636 14
363 4179 15
364 4295 14
365 137007 14
366 59083 15
367 19440 14
368 3902 15
369 883 14
370 7696 14
371 13551 15
372 81373 15
373 4664 15
374 9036 14
375 85994 17
376 21397 14
377 88661 15
378 10610 18
379 48867 14
380 8332 14
381 123529 15
382 79283 14
383 39281 17
384 65224 15
385 157912 14
386 11622 18
387 63243 15
388 15777 19
389 22638 14
390 38404 16
391 8988 16
392 60056 16
393 13511 17
394 51578 15
395 21639 14
396 17320 15
397 148464 15
398 12646 15
399 2809 17
