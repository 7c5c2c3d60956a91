# In order of arrival
grünkohl    Ann Lee
gruenkohl   Bob
gruenkohl   Ann Lee
bonn
