<!doctype html>
<html lang="en">
<head>
  <meta charset="utf-8">
  <meta name="viewport" content="width=device-width, initial-scale=1">
  <title>Profit Without the Cash</title>
  <meta name="description" content="See why a shop’s profit isn’t in the bank, down to the invoices and purchases responsible.">
  %SCRIPTS%
  %STYLES%
</head>
<body></body>
</html>
