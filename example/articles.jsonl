{"type":"article","outlet":"agency","id":"a1","url":"http://127.0.0.1:8000/agency/metro.txt","headline":"افتتاح خط جديد لمترو دبي"}
{"type":"article","outlet":"daily","id":"d1","url":"http://127.0.0.1:8000/daily/metro.txt","headline":"خطٌّ جديـد للمترو"}
{"type":"article","outlet":"daily","id":"d2","url":"http://127.0.0.1:8000/daily/rain.txt","headline":"أمطار غزيرة غداً"}
