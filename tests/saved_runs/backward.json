{"steps":[
{"planned":{"name":"ready","action":"do ready","policy":{"timeout":10000,"attempts":1,"first_delay":1000,"max_delay":3600000},"undo":{"by":["undo ready",{"timeout":10000,"attempts":1,"first_delay":1000,"max_delay":3600000}]},"rank":0},"forward":{"phase":{"succeeded":0},"sent":1,"in_doubt":[1],"setbacks":0},"backward":{"phase":"ready","sent":0,"in_doubt":[],"setbacks":0}},
{"planned":{"name":"failed","action":"do failed","policy":{"timeout":10000,"attempts":1,"first_delay":1000,"max_delay":3600000},"undo":{"by":["undo failed",{"timeout":10000,"attempts":1,"first_delay":1000,"max_delay":3600000}]},"rank":10},"forward":{"phase":{"given_up":"unknown"},"sent":1,"in_doubt":[1],"setbacks":1},"backward":{"phase":{"given_up":"failed"},"sent":1,"in_doubt":[],"setbacks":1}},
{"planned":{"name":"refused","action":"do refused","policy":{"timeout":90000,"attempts":4,"first_delay":1500,"max_delay":5000},"undo":{"by":["undo refused",{"timeout":90000,"attempts":4,"first_delay":1500,"max_delay":5000}]},"rank":9},"forward":{"phase":{"resting":"1970-01-01T00:00:01.500Z"},"sent":1,"in_doubt":[1],"setbacks":1},"backward":{"phase":{"given_up":"refused"},"sent":1,"in_doubt":[],"setbacks":1}},
{"planned":{"name":"unknown","action":"do unknown","policy":{"timeout":10000,"attempts":1,"first_delay":1000,"max_delay":3600000},"undo":{"by":["undo unknown",{"timeout":10000,"attempts":1,"first_delay":1000,"max_delay":3600000}]},"rank":8},"forward":{"phase":{"given_up":"unknown"},"sent":1,"in_doubt":[1],"setbacks":1},"backward":{"phase":{"given_up":"unknown"},"sent":1,"in_doubt":[1],"setbacks":1}},
{"planned":{"name":"timed out","action":"do timed out","policy":{"timeout":10000,"attempts":1,"first_delay":1000,"max_delay":3600000},"undo":{"by":["undo timed out",{"timeout":10000,"attempts":1,"first_delay":1000,"max_delay":3600000}]},"rank":7},"forward":{"phase":{"given_up":"unknown"},"sent":1,"in_doubt":[1],"setbacks":1},"backward":{"phase":{"given_up":"timed_out"},"sent":1,"in_doubt":[1],"setbacks":1}},
{"planned":{"name":"resting","action":"do resting","policy":{"timeout":10000,"attempts":2,"first_delay":1000,"max_delay":3600000},"undo":{"by":["undo resting",{"timeout":10000,"attempts":2,"first_delay":1000,"max_delay":3600000}]},"rank":6},"forward":{"phase":{"resting":"1970-01-01T00:00:01.000Z"},"sent":1,"in_doubt":[1],"setbacks":1},"backward":{"phase":{"resting":"1970-01-01T00:00:11.000Z"},"sent":1,"in_doubt":[1],"setbacks":1}},
{"planned":{"name":"awaiting","action":"do awaiting","policy":{"timeout":90000,"attempts":4,"first_delay":1500,"max_delay":5000},"undo":{"by":["undo awaiting",{"timeout":90000,"attempts":4,"first_delay":1500,"max_delay":5000}]},"rank":5},"forward":{"phase":{"resting":"1970-01-01T00:00:01.500Z"},"sent":1,"in_doubt":[1],"setbacks":1},"backward":{"phase":{"awaiting":"1970-01-01T00:01:30.000Z"},"sent":1,"in_doubt":[1],"setbacks":0}},
{"planned":{"name":"succeeded","action":"do succeeded","policy":{"timeout":90000,"attempts":4,"first_delay":1500,"max_delay":5000},"undo":{"by":["undo succeeded",{"timeout":90000,"attempts":4,"first_delay":1500,"max_delay":5000}]},"rank":4},"forward":{"phase":{"resting":"1970-01-01T00:00:01.500Z"},"sent":1,"in_doubt":[1],"setbacks":1},"backward":{"phase":{"succeeded":7},"sent":1,"in_doubt":[1],"setbacks":0}},
{"planned":{"name":"just failed","action":"do just failed","policy":{"timeout":90000,"attempts":4,"first_delay":1500,"max_delay":5000},"undo":{"by":["undo just failed",{"timeout":90000,"attempts":4,"first_delay":1500,"max_delay":5000}]},"rank":3},"forward":{"phase":{"resting":"1970-01-01T00:00:01.500Z"},"sent":1,"in_doubt":[1],"setbacks":1},"backward":{"phase":{"ended":"failed"},"sent":1,"in_doubt":[],"setbacks":0}},
{"planned":{"name":"just refused","action":"do just refused","policy":{"timeout":90000,"attempts":4,"first_delay":1500,"max_delay":5000},"undo":{"by":["undo just refused",{"timeout":90000,"attempts":4,"first_delay":1500,"max_delay":5000}]},"rank":2},"forward":{"phase":{"resting":"1970-01-01T00:00:01.500Z"},"sent":1,"in_doubt":[1],"setbacks":1},"backward":{"phase":{"ended":"refused"},"sent":1,"in_doubt":[],"setbacks":0}},
{"planned":{"name":"just unknown","action":"do just unknown","policy":{"timeout":90000,"attempts":4,"first_delay":1500,"max_delay":5000},"undo":{"by":["undo just unknown",{"timeout":90000,"attempts":4,"first_delay":1500,"max_delay":5000}]},"rank":1},"forward":{"phase":{"resting":"1970-01-01T00:00:01.500Z"},"sent":1,"in_doubt":[1],"setbacks":1},"backward":{"phase":{"ended":"unknown"},"sent":1,"in_doubt":[1],"setbacks":0}}],"cause":"requested"}
