start,end,word
311.50,311.75,So
311.76,312.18,what's
312.21,312.50,the
312.51,312.97,secret?
315.80,316.20,There
316.23,316.63,isn't
316.64,316.96,"one,"
317.21,317.71,really.
319.04,319.31,You
319.31,319.70,"just,"
319.91,320.21,you
320.27,320.63,"know,"
320.85,321.20,keep
321.24,321.74,turning
321.76,322.02,up.
324.64,324.94,And
324.96,325.28,I've
325.31,325.68,still
325.71,326.02,got
326.03,326.28,the
326.34,326.95,umbrella.
329.12,329.44,Turn
329.51,329.86,that
329.88,330.22,"off,"
330.48,330.77,the
330.81,331.23,soup's
331.25,331.66,ready.
