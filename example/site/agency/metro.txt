أعلنت هيئة الطرق والمواصلات في دبي اليوم افتتاح خط جديد للمترو يربط المطار بوسط المدينة، ويضم 14 محطة على امتداد ثلاثين كيلومترا.
