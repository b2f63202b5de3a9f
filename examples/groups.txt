departments 100, 110, 200, 210, Online, HQ
group Plants = 100..199
group Operations = Plants, 200..299, Online

line Production = 6000..6999 in Plants
line Admin      = 6000..6999 not in Operations
