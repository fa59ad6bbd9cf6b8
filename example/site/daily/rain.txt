توقع المركز الوطني للأرصاد هطول أمطار غزيرة على المناطق الشرقية غدا، مع رياح قوية مثيرة للغبار.
