# verbphrase

A Stet package that turns a base verb into the right English phrase, such as "has been sent",
"didn't stop" or "is she leaving".
