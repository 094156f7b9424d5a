<!-- The shop's front page. -->
<h1>Prices</h1>
<%
  /* Prices are in cents.
     /* They used to be in dollars. */
     This is still a comment. */
  pattern = "stock/*"  // The string doesn't start a comment.

  show(prices(pattern))
%>
<moth>
  -- The footer.
  print [Thanks -- come again]
</moth>
