اعلنَت هيئه الطُّرق والمواصـــلات فى دُبَيّ اليوم إفتتاح خطٍّ جديد للمترو يربط المطار بوسط المدينه ويضمّ ١٤ محطه.
