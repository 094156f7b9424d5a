# Some invented languages. The tests use them too.

language Quill
  files .ql Quillfile
  line_comment //
  block_comment /* */ nested
  string " " escape \ one_line
  string ''' '''

language Moth
  files .moth
  line_comment --
  block_comment --[[ ]]
  string [ ] escape ]
  escape \
  embed Page page{ }page

language Page
  files .page
  block_comment <!-- -->
  embed Quill <% %>
  embed Moth <moth> </moth>
