{"steps":[
{"planned":{"name":"a","action":"do a","policy":{"timeout":10000,"attempts":1,"first_delay":1000,"max_delay":3600000},"undo":{"by":["undo a",{"timeout":10000,"attempts":1,"first_delay":1000,"max_delay":3600000}]},"rank":-1},"forward":{"phase":{"given_up":"unknown"},"sent":1,"in_doubt":[1],"setbacks":1},"backward":{"phase":{"awaiting":"1970-01-01T00:00:10.000Z"},"sent":1,"in_doubt":[1],"setbacks":0}},
{"planned":{"name":"visa","action":"do visa","policy":{"timeout":10000,"attempts":1,"first_delay":1000,"max_delay":3600000},"undo":"impossible","rank":-4},"forward":{"phase":{"given_up":"unknown"},"sent":1,"in_doubt":[1],"setbacks":1},"backward":{"phase":"ready","sent":0,"in_doubt":[],"setbacks":0}},
{"planned":{"name":"cash","action":"do cash","policy":{"timeout":10000,"attempts":1,"first_delay":1000,"max_delay":3600000},"undo":{"by":["undo cash",{"timeout":10000,"attempts":1,"first_delay":1000,"max_delay":3600000}]},"rank":-3},"forward":{"phase":"ready","sent":0,"in_doubt":[],"setbacks":0},"backward":{"phase":"ready","sent":0,"in_doubt":[],"setbacks":0}},
{"planned":{"name":"loan","action":"do loan","policy":{"timeout":10000,"attempts":1,"first_delay":1000,"max_delay":3600000},"undo":{"by":["undo loan",{"timeout":10000,"attempts":1,"first_delay":1000,"max_delay":3600000}]},"rank":-2},"forward":{"phase":"ready","sent":0,"in_doubt":[],"setbacks":0},"backward":{"phase":"ready","sent":0,"in_doubt":[],"setbacks":0}}],
"alternatives":[{"span":{"start":0,"end":1,"choice_end":1},"fate":{"dropped":[{"step":0,"setback":"unknown"},false]}},{"span":{"start":1,"end":2,"choice_end":4},"fate":{"doomed":{"step":1,"setback":"unknown"}}},{"span":{"start":2,"end":3,"choice_end":4},"fate":"kept"}]}
