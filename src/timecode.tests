expect format(0) == "0:00:00.000"
expect format(3_723_040) == "1:02:03.040"
