{"steps":[
{"planned":{"name":"a","action":"do a","policy":{"timeout":10000,"attempts":1,"first_delay":1000,"max_delay":3600000},"undo":{"by":["undo a",{"timeout":10000,"attempts":1,"first_delay":1000,"max_delay":3600000}]},"rank":1},"forward":{"phase":{"succeeded":0},"sent":1,"in_doubt":[1],"setbacks":0},"backward":{"phase":{"awaiting":"1970-01-01T00:00:10.000Z"},"sent":1,"in_doubt":[1],"setbacks":0}},
{"planned":{"name":"b","action":"do b","policy":{"timeout":10000,"attempts":1,"first_delay":1000,"max_delay":3600000},"undo":{"by":["undo b",{"timeout":10000,"attempts":1,"first_delay":1000,"max_delay":3600000}]},"rank":0},"forward":{"phase":{"given_up":"refused"},"sent":1,"in_doubt":[],"setbacks":1},"backward":{"phase":"ready","sent":0,"in_doubt":[],"setbacks":0}}],"cause":"requested",
"alternatives":[{"span":{"start":0,"end":2,"choice_end":2},"fate":{"dropped":[{"step":1,"setback":"refused"},true]}}]}
