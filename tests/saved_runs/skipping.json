{"steps":[
{"planned":{"name":"a","action":"do a","policy":{"timeout":10000,"attempts":1,"first_delay":1000,"max_delay":3600000},"undo":{"by":["undo a",{"timeout":10000,"attempts":1,"first_delay":1000,"max_delay":3600000}]},"rank":-1},"forward":{"phase":{"given_up":"skipped"},"sent":1,"in_doubt":[1],"setbacks":1},"backward":{"phase":{"awaiting":"1970-01-01T00:00:10.000Z"},"sent":1,"in_doubt":[1],"setbacks":0}},
{"planned":{"name":"b","action":"do b","policy":{"timeout":10000,"attempts":1,"first_delay":1000,"max_delay":3600000},"undo":{"by":["undo b",{"timeout":10000,"attempts":1,"first_delay":1000,"max_delay":3600000}]},"rank":-2},"forward":{"phase":{"given_up":"skipped"},"sent":1,"in_doubt":[1],"setbacks":1},"backward":{"phase":{"awaiting":"1970-01-01T00:00:10.000Z"},"sent":1,"in_doubt":[1],"setbacks":0}},
{"planned":{"name":"c","action":"do c","policy":{"timeout":10000,"attempts":1,"first_delay":1000,"max_delay":3600000},"undo":{"by":["undo c",{"timeout":10000,"attempts":1,"first_delay":1000,"max_delay":3600000}]},"rank":-3},"forward":{"phase":{"ended":"skipped"},"sent":1,"in_doubt":[1],"setbacks":0},"backward":{"phase":"ready","sent":0,"in_doubt":[],"setbacks":0}}],
"cause":{"gave_up":["b","skipped"]},"alternatives":[{"span":{"start":0,"end":1,"choice_end":1},"fate":{"dropped":[{"step":0,"setback":"skipped"},false]}}]}
